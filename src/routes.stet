// The server's routes.
import server/backend
import server/http
import ./account
import ./account_mail
import ./agreeing
import ./answering
import ./asking
import ./closing
import ./crowd
import ./desk
import ./discussion
import ./moderation
import ./my_masks
import ./my_notice
import ./my_strikes
import ./nav
import ./people
import ./posting
import ./reports
import ./reset
import ./state { database }
import ./threads

// An audit line would log which account posted, and when, which is enough to unmask them.
pub fn config() -> http.Config { http.Config { audit_before_write: false } }

// A file's add_routes serves its queries and mutations.
pub fn add(edit router: backend.Router) {
  account.add_routes(edit router)
  agreeing.add_routes(edit router)
  answering.add_routes(edit router)
  asking.add_routes(edit router)
  closing.add_routes(edit router)
  crowd.add_routes(edit router)
  desk.add_routes(edit router)
  discussion.add_routes(edit router)
  moderation.add_routes(edit router)
  my_masks.add_routes(edit router)
  my_notice.add_routes(edit router)
  my_strikes.add_routes(edit router)
  nav.add_routes(edit router)
  people.add_routes(edit router)
  posting.add_routes(edit router)
  reports.add_routes(edit router)
  reset.add_routes(edit router)
  threads.add_routes(edit router)
  backend.add_sign_out(edit router, database)
  router.background(() => account_mail.send_links(database))
}

// Says who sent each request.
pub fn identify(request: backend.Credentials) -> backend.Identity {
  backend.identify(request, database.members())
}

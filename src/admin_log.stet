// The log's lines about what admins do to accounts, and about who else tries to. Each begins
// with "app: ", so that masked_log.stet leaves its accounts in.
import server/backend { Tx }
import server/request_watcher { Ending, Request, Watcher }

// Says that the caller did `deed` to an account, once the change has been saved.
pub fn record(edit tx: Tx, deed: LogLine, account: Str) {
  tx.log_after_commit("app: {tx.user_id} {deed} {account}")
}

// A route of the forum's own mustn't be listed, since an account and a time can unmask a writer.
const admin_routes: List<Text> = [
  "/_calls/people/invite",
  "/_calls/people/set_disabled",
  "/_calls/people/set_office",
  "/_calls/people/set_role",
  "/_calls/people/withdraw",
]

// A mutation can't log its own refusals, since most come before it runs.
pub data Refusals {}

pub Refusals is Watcher {
  fn is_watching(self) -> Bool { true }
  fn began(self, _request: Request) {}

  fn ended(self, request: Request, ending: Ending) {
    if ending.status >= 400
        and request.route is some(route)
        and admin_routes.has(route)
        and ending.account is some(account) {
      Log.line("app: {account} was refused {route}, with status {ending.status}")
    }
  }
}

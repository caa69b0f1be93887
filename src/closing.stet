// Closing one's own account for good. The forum can't tell who reads a mailbox, so this is how a
// leaver keeps their aliases from whoever gets their mail next.
import server/backend { After, Password, Request, Tx, User }
import server/members
import ./access
import ./state { database, State }

// Checking a password needs a port, which a transaction can't use. So this returns `After`.
export mutation close(user: User, request: Request, password: Password) -> After<Closing, ()> {
  claim if succeeds {
    backend.confirm_password(request, user, password, _) returned _
  }

  backend.confirm_password(request, user, password, database)
  After(Closing {})
}

data Closing {}

Closing is backend.Change {
  // The account is disabled and not removed, so that its address can't be invited again.
  fn save(self, _user: User, edit db: State, edit tx: Tx) {
    claim if succeeds { db.closed.row(old tx.user_id) is not none }
    claim if succeeds { members.disable(id: old tx.user_id) returned _ }

    // Its posts, answers, strikes and contests stay as they are.
    claim identical(db, State { ..old db, closed: db.closed })

    access.check_may_close(tx)
    account = copy tx.user_id
    members.disable(edit tx, account, members.as_self(), database)
    db.closed.put(account, ())
  }
}

// The notice that tells someone that their account was disabled.
import server/backend { Tx, User }
import ./state { State }

pub data ShownDisabling { at: Moment, admin_email: Text }

// `total` also counts the disablings that they've dismissed.
pub data Notice { disablings: List<ShownDisabling>, total: Size }

export query read(user: User, db: State) -> Notice {
  history = db.disablings.of_reader(user)
  Notice {
    disablings: history.disablings[history.dismissed..].map(it => ShownDisabling {
      at: it.at,
      admin_email: it.admin_email,
    }),
    total: history.disablings.size,
  }
}

// The page passes the `total` of the notice that it showed, so that a later disabling stays.
export mutation dismiss(edit db: State, edit tx: Tx, total: Size) {
  spec was = (old db).disablings.of(old tx.user_id)
  claim db.disablings.of(old tx.user_id).dismissed
    == if total <= was.disablings.size { max(total, was.dismissed) } else { was.dismissed }

  db.disablings.dismiss_first(tx, total)
}

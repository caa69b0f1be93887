// The notice that tells someone that their account was disabled.
import server/backend { Tx, User }
import ./state { State }

pub data Disabling { at: Moment, admin_email: Text }

// `total` also counts the disablings that they've dismissed.
pub data Notice { disablings: List<Disabling>, total: Size }

export query read(user: User, db: State) -> Notice {
  history = db.lockouts.of_reader(user)
  Notice {
    disablings: history.lockouts[history.dismissed..].map(it => Disabling {
      at: it.at,
      admin_email: it.admin_email,
    }),
    total: history.lockouts.size,
  }
}

// The page passes the `total` of the notice that it showed, so that a later disabling stays.
export mutation dismiss(edit db: State, edit tx: Tx, total: Size) {
  spec was = (old db).lockouts.of(old tx.user_id)
  claim db.lockouts.of(old tx.user_id).dismissed
    == if total <= was.lockouts.size { max(total, was.dismissed) } else { was.dismissed }

  db.lockouts.dismiss_first(tx, total)
}

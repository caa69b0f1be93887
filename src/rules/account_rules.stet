// The rules about an account's notice, and about closing it.
import server/backend { Tx }
import ../roles { Role }
import ../state { State }

// Its test is in disablings.tests, since only that file can tamper with the table.
pub fn only_owners_dismiss(before: State, after: State, tx: Tx) -> Bool {
  after.disablings.all_changes(before.disablings, (account, was, history) => {
    history.disablings.starts_with(was.disablings)
      and history.dismissed >= was.dismissed
      and (history.dismissed == was.dismissed or account == tx.user_id)
  })
}

pub fn only_owners_close(before: State, after: State, tx: Tx) -> Bool {
  after.closed.all_changes(before.closed, (account, was, _) => {
    was is none and account == tx.user_id and tx.role < Role.admin.rank
  })
}

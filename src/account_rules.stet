// The rule about closing an account, which compares the State before a change with the State after
// it. `State.rules` enforces it.
import server/backend { Tx }
import ./roles { Role }
import ./state { State }

pub fn only_owners_close(before: State, after: State, tx: Tx) -> Bool {
  after.closed.all_changes(before.closed, (account, was, _) => {
    was is none and account == tx.user_id and tx.role < Role.admin.rank
  })
}

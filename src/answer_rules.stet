// The rules about offices and answers, each of which compares the State before a change with the
// State after it. `State.rules` enforces them.
import server/backend { Tx }
import ./roles { Role }
import ./state { State }

pub fn only_admins_give_offices(before: State, after: State, tx: Tx) -> Bool {
  after.company.offices.all_changes(before.company.offices, (_, _, _) => tx.role >= Role.admin.rank)
}

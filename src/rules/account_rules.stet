// The rules about an account's notice, and about closing it.
import server/backend { Tx }
import ../roles { Role }
import ../state { State }

pub fn enforce(before: State, after: State, edit tx: Tx) {
  notice_stays = tx.keeps_rule(
    "a notice stays until its owner dismisses it, and doesn't come back",
    only_owners_dismiss(before, after, tx),
  )
  proved require notice_stays

  closed_for_good = tx.keeps_rule(
    "only its owner closes an account, unless they're an admin, and it stays closed",
    only_owners_close(before, after, tx),
  )
  proved require closed_for_good
}

// Its test is in disablings.tests, since only that file can tamper with the table.
fn only_owners_dismiss(before: State, after: State, tx: Tx) -> Bool {
  after.disablings.all_changes(before.disablings, (account, was, history) => {
    history.disablings.starts_with(was.disablings)
      and history.dismissed >= was.dismissed
      and (history.dismissed == was.dismissed or account == tx.user_id)
  })
}

fn only_owners_close(before: State, after: State, tx: Tx) -> Bool {
  after.closed.all_changes(before.closed, (account, was, _) => {
    was is none and account == tx.user_id and tx.role < Role.admin.rank
  })
}

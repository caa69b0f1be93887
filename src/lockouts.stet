// The times that each account has been disabled. The table is private to this file, so an admin's
// request can add to anyone's history, but a request can only read or dismiss its caller's.
import server/backend { Tx, User }
import server/store

pub data Lockout { at: Moment, admin_email: Text }

// The oldest comes first, and its owner has dismissed the first `dismissed` of them.
pub data History { lockouts: List<Lockout> = [], dismissed: Size = 0 }
  where dismissed <= lockouts.size

pub type Lockouts { by_account: store.Table<Text, History> = store.Table() }

pub Lockouts is store.Tables { may edit }

pub fn Lockouts.new() -> Lockouts { Lockouts {} }

// Only a proof can call this.
pub spec fn Lockouts.of(self, account: Text) -> History { @by_account.row(account) else History {} }

pub fn Lockouts.of_reader(self, user: User) -> History { @history(user.id) }

fn Lockouts.history(self, account: Text) -> History { @by_account.get(account) else History {} }

pub fn Lockouts.add(edit self, account: Text, lockout: Lockout) {
  history = @history(account)
  @by_account.put(account, History { ..history, lockouts: history.lockouts + [lockout] })
}

pub fn Lockouts.dismiss_first(edit self, tx: Tx, count: Size) {
  history = @history(tx.user_id)
  if history.dismissed < count <= history.lockouts.size {
    @by_account.put(tx.user_id, History { ..history, dismissed: count })
  }
}

pub fn Lockouts.only_owners_dismiss(self, before: Lockouts, tx: Tx) -> Bool {
  @by_account.all_changes(before.by_account, (account, old_history, new_history) => {
    (was, history) = (old_history else History {}, new_history else History {})
    history.lockouts.starts_with(was.lockouts)
      and history.dismissed >= was.dismissed
      and (history.dismissed == was.dismissed or account == tx.user_id)
  })
}

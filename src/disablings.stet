// The times that each account has been disabled. The table is private to this file, so an admin's
// request can add to anyone's history, but a request can only read or dismiss its caller's.
import server/backend { Tx, User }
import server/store

pub data Disabling { at: Moment, admin_email: Text }

// The oldest comes first, and its owner has dismissed the first `dismissed` of them.
pub data History { disablings: List<Disabling> = [], dismissed: Size = 0 }
  where dismissed <= disablings.size

pub History is store.Row { disablings as "lockouts" }  // the name that it was first saved under

pub type Disablings { by_account: store.Table<Text, History> = store.Table() }

pub Disablings is store.Tables { may edit }

pub fn Disablings.new() -> Disablings { Disablings {} }

// Only a proof can call this.
pub spec fn Disablings.of(self, account: Text) -> History {
  @by_account.row(account) else History {}
}

pub fn Disablings.of_reader(self, user: User) -> History { @history(user.id) }

fn Disablings.history(self, account: Text) -> History { @by_account.get(account) else History {} }

pub fn Disablings.add(edit self, account: Text, disabling: Disabling) {
  history = @history(account)
  @by_account.put(account, History { ..history, disablings: history.disablings + [disabling] })
}

pub fn Disablings.dismiss_first(edit self, tx: Tx, count: Size) {
  history = @history(tx.user_id)
  if history.dismissed < count <= history.disablings.size {
    @by_account.put(tx.user_id, History { ..history, dismissed: count })
  }
}

// Whether `rule` allows what each account's history was and is now. This sees anyone's, so
// package.stet only lets the rules call it.
pub fn Disablings.all_changes(
  self,
  before: Disablings,
  rule: fn(Str, History, History) -> Bool,
) -> Bool {
  @by_account.all_changes(before.by_account, (account, old_history, new_history) => {
    rule(account, old_history else History {}, new_history else History {})
  })
}

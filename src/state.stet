// What the server saves, and the rules that it follows. Rows are held in memory, and each change is
// synced to a log on disk before the reply is sent.
import server/members
import server/saved_state
import server/store
import ./company { Company }
import ./diaries { Diaries }
import ./disablings { Disablings }
import ./forum { Forum }
import ./roles { Role }
import ./rules/account_rules
import ./rules/answer_rules
import ./rules/diary_rules
import ./rules/limit_rules
import ./rules/post_rules
import ./rules/report_rules
import ./rules/strike_rules
import ./rules/thread_rules

pub type State {
  pub forum: Forum = Forum {},
  pub diaries: Diaries = Diaries(),
  pub disablings: Disablings = Disablings(),
  pub company: Company = Company {},
  pub closed: store.Table<Text, ()> = store.Table(),  // the accounts that are closed for good
}

pub State is store.Tables { disablings as "lockouts" }  // the name that it was first saved under

pub const database = saved_state.Database<State>.new()

// Users sign in with an email address that they've shown is theirs. Their session is in a cookie.
pub const store_options: saved_state.Options = saved_state.Options {
  members: members.Options {
    token_transport: :cookie,
    names: :confirmed_emails,
    top_role: Role.admin.rank,  // so that an admin who leaves can be removed by another
  },
}

pub State is saved_state.Stored {
  keeps_members = true
  keeps_jobs = true
  staff_role = Role.admin.rank  // Only admins may call an export that takes `Staff`.

  // This runs after every change, and if a rule is broken, nothing is saved. Each rule compares the
  // State before the change with the State after it, and its `proved require` has `stet prove` show
  // that no mutation ever breaks it.
  fn rules(before: State, after: State, edit tx: saved_state.Tx) {
    // This rule has to stay here. Without a `proved require` of its own, this function wouldn't
    // pass those below on to the mutations.
    own_diary = tx.keeps_rule(
      "nobody writes in another's diary",
      after.diaries.others_are_untouched(before.diaries, tx),
    )
    proved require own_diary

    diary_rules.enforce(before, after, edit tx)
    post_rules.enforce(before, after, edit tx)
    strike_rules.enforce(before, after, edit tx)
    report_rules.enforce(before, after, edit tx)
    answer_rules.enforce(before, after, edit tx)
    thread_rules.enforce(before, after, edit tx)
    account_rules.enforce(before, after, edit tx)
    limit_rules.enforce(before, after, edit tx)
  }
}

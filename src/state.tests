// Helpers for the tests that break each rule on purpose. The mutations never do, so nothing else
// would notice if a rule were weakened or removed.
import ../share/aliases { Alias }
import ./diaries { Diary }
import ./forum { Post, Thread }

pub const heron = Alias { color: :gray, animal: :heron }
pub const fox = Alias { color: :amber, animal: :fox }
pub const anns_post = (1, 1)

pub fn edit_diary(edit db: State, account: Str, change: fn(edit Diary)) {
  tx = saved_state.fake_tx(account, Moment.epoch())
  var diary = db.diaries.of_actor(tx)
  change(edit diary)
  db.diaries.save(tx, diary)
}

pub fn force_post(edit db: State, thread: Int, alias: Alias) {
  id = (thread, db.forum.posts.count_under(thread) + 1)
  db.forum.posts.put(id, Post { alias, text: "Hello", hour: Moment.epoch() })
}

pub fn force_post_as(edit db: State, account: Str, thread: Int, alias: Alias) {
  edit_diary(edit db, account, diary => {
    diary.aliases[thread] = alias
    diary.latest_day.posts += 1
  })

  force_post(edit db, thread, alias)
}

// Ann has started thread 1, as Gray Heron.
pub fn sample() -> State {
  var db = State {}
  db.forum.threads.put(1, Thread { title: "Pay", topic: :pay })
  force_post_as(edit db, "ann", 1, heron)
  db
}

// Returns the name of the rule that refuses this edit, or "" if none does.
pub fn broken_rule(before: State, account: Str, role: Role, make_edit: fn(edit State)) -> Text {
  broken_rule_in(before, saved_state.fake_tx(account, Moment.epoch(), role.rank), make_edit)
}

pub fn broken_rule_in(before: State, caller: saved_state.Tx, make_edit: fn(edit State)) -> Text {
  var after = copy before, tx = copy caller
  make_edit(edit after)
  saved_state.run_rules(before, after, edit tx)
  if tx.broken_rule is some(rule) { "{rule.text()}" } else { "" }
}

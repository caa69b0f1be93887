// Helpers for the tests that break each rule on purpose. The mutations never do, so nothing else
// would notice if a rule were weakened or removed.
import server/backend { Tx }
import server/members
import server/saved_state
import ../../share/aliases { Alias }
import ../company { add_answer, Answer }
import ../diaries { Diary }
import ../forum { Post, Thread }
import ../roles { Role }
import ../state { database, State }
import ../strikes { Reason, Ruling, Strike }

pub const heron = Alias { color: :gray, animal: :heron }
pub const fox = Alias { color: :amber, animal: :fox }
pub const anns_post = (1, 1)

pub fn edit_diary(edit db: State, account: Str, change: fn(edit Diary)) {
  tx = saved_state.fake_tx(account, Moment.epoch())
  var diary = db.diaries.of_actor(tx)
  change(edit diary)
  db.diaries.save(tx, diary)
}

pub fn force_post(edit db: State, thread: Int, alias: Alias) {
  id = (thread, db.forum.posts.count_under(thread) + 1)
  db.forum.posts.put(id, Post { alias, text: "Hello", hour: Moment.epoch() })
}

pub fn force_post_as(edit db: State, account: Str, thread: Int, alias: Alias) {
  edit_diary(edit db, account, diary => {
    diary.aliases[thread] = alias
    diary.latest_day.posts += 1
  })

  force_post(edit db, thread, alias)
}

// Ann has started thread 1, as Gray Heron.
pub fn sample() -> State {
  var db = State {}
  db.forum.threads.put(1, Thread { title: "Pay", topic: :pay })
  force_post_as(edit db, "ann", 1, heron)
  db
}

// Returns the name of the rule that refuses this edit, or "" if none does.
pub fn broken_rule(before: State, account: Str, role: Role, make_edit: fn(edit State)) -> Text {
  broken_rule_in(before, saved_state.fake_tx(account, Moment.epoch(), role.rank), make_edit)
}

pub fn broken_rule_in(before: State, caller: Tx, make_edit: fn(edit State)) -> Text {
  var after = copy before, tx = copy caller
  make_edit(edit after)
  saved_state.run_rules(before, after, edit tx)
  if tx.broken_rule is some(rule) { "{rule.text()}" } else { "" }
}

// A change by someone who has an account, and so an address.
pub fn change_by(name: Str, role: Role = :member) -> Tx {
  var joining = saved_state.fake_tx("", Moment.epoch())
  member = members.add_account(edit joining, "{name}@example.com", members.no_password(), database)
  var tx = saved_state.fake_tx(member.to_member().id, Moment.epoch(), role.rank)
  tx.members = joining.members
  tx
}

pub const hanas = Answer {
  address: "hana@example.com",
  office: "Head of People",
  text: "Soon.",
  hour: Moment.epoch(),
}

// Ann has started thread 1, and Hana has answered it. This account has Hana's office.
pub fn with_office(account: Str) -> State {
  var db = sample()
  db.company.offices.put(account, hanas.office)
  _ = add_answer(edit db.company.answers, 1, hanas)
  db
}

pub fn broken_by_adding(before: State, tx: Tx, answer: Answer) -> Text {
  broken_rule_in(before, tx, db => { _ = add_answer(edit db.company.answers, 1, answer) })
}

pub fn strike_given(given: Moment = Moment.epoch()) -> Strike {
  Strike { given, reasons: [Reason { ground: :attack, note: "Rude." }] }
}

pub fn with_strikes(count: Int) -> State {
  var db = sample()
  for number in 1..=count {
    force_post(edit db, 1, heron)
    db.forum.strikes.put((1, number), strike_given())
  }

  db
}

pub fn force_strike_as(edit db: State, account: Str) {
  db.forum.strikes.put(anns_post, strike_given())
  edit_diary(edit db, account, diary => { diary.struck.add(anns_post) })
}

pub fn force_ruling(edit db: State, ruling: Ruling?) {
  _ = db.forum.strikes.update(anns_post, strike => { strike.ruling = ruling })
}

pub const lifting = Ruling { verdict: :lifted, note: "Sorry.", at: Moment.epoch() }

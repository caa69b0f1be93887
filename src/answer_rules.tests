import server/members
import server/saved_state
import ./company { add_answer }
import ./forum { Signal }
import ./state { anns_post, broken_rule, broken_rule_in, database, edit_diary, sample }

// A change by someone who has an account, and so an address.
fn change_by(name: Str, role: Role = :member) -> Tx {
  var joining = saved_state.fake_tx("", Moment.epoch())
  member = members.add_account(edit joining, "{name}@example.com", members.no_password(), database)
  var tx = saved_state.fake_tx(member.to_member().id, Moment.epoch(), role.rank)
  tx.members = joining.members
  tx
}

const hanas = Answer {
  address: "hana@example.com",
  office: "Head of People",
  text: "Soon.",
  hour: Moment.epoch(),
}

// Ann has started thread 1, and Hana has answered it. This account has Hana's office.
fn with_office(account: Str) -> State {
  var db = sample()
  db.company.offices.put(account, hanas.office)
  _ = add_answer(edit db.company.answers, 1, hanas)
  db
}

fn broken_by_adding(before: State, tx: Tx, answer: Answer) -> Text {
  broken_rule_in(before, tx, db => { _ = add_answer(edit db.company.answers, 1, answer) })
}

test "only an admin gives, changes or removes an office" {
  (role, way) = (each(Role.all), each(0..3))
  broken = broken_rule(with_office("hana"), "hana", role, db => match way {
    0 => db.company.offices.put("bo", "Chief of Staff")
    1 => db.company.offices.put("hana", "Chief of Staff")
    else => db.company.offices.remove("hana")
  })

  expect broken == if role is :admin { "" } else { "only an admin changes an office" }
}

test "an answer needs an office, and has its writer's own address and that office" {
  rule = "an answer is signed with its writer's own address and office"
  (hana, ivo) = (change_by("hana", :admin), change_by("ivo", :admin))
  before = with_office(hana.user_id)
  expect broken_by_adding(before, hana, hanas) == ""
  expect broken_by_adding(before, hana, Answer { ..hanas, office: "Founder" }) == rule
  expect broken_by_adding(with_office(ivo.user_id), ivo, hanas) == rule
  expect broken_by_adding(sample(), hana, hanas) == rule
}

test "not even its writer can rewrite or erase an answer" {
  (hana, way) = (change_by("hana", :admin), each(0..5))
  broken = broken_rule_in(with_office(hana.user_id), hana, db => match way {
    0 => db.company.answers.put((1, 1), Answer { ..hanas, text: "Never." })
    1 => db.company.answers.put((1, 1), Answer { ..hanas, office: "Founder" })
    2 => db.company.answers.put((1, 1), Answer { ..hanas, address: "ivo@example.com" })
    3 => db.company.answers.put((1, 1), Answer { ..hanas, hour: hanas.hour + 1h })
    else => db.company.answers.remove((1, 1))
  })

  expect broken == "nobody rewrites or withdraws an answer"
}

const room_rule = "a thread only takes an answer while it shows its opening post, and fewer than 20"

test "no change adds answers past the 20 that a thread may show" {
  (hana, shown, added) = (change_by("hana"), each(18..=21), each(1, 2))
  var before = with_office(hana.user_id)
  _ = before.company.answers.update((1, 1), answer => { answer.is_hidden = true })
  for _ in 0..shown { _ = add_answer(edit before.company.answers, 1, hanas) }
  broken = broken_rule_in(before, hana, db => {
    for _ in 0..added { _ = add_answer(edit db.company.answers, 1, hanas) }
  })

  expect broken == if shown + added <= 20 { "" } else { room_rule }
}

test "no change answers a thread whose opening post is withdrawn or hidden" {
  (hana, is_hidden) = (change_by("hana"), each(false, true))
  var before = with_office(hana.user_id)
  _ = before.forum.posts.update(anns_post, post => {
    (post.is_hidden, post.is_withdrawn) = (is_hidden, not is_hidden)
  })

  expect broken_by_adding(before, hana, hanas) == room_rule
}

test "an answer doesn't have the minute that it was written" {
  hana = change_by("hana")
  expect broken_by_adding(with_office(hana.user_id), hana, Answer {
    ..hanas,
    hour: hanas.hour + 1m,
  }) == "the time of what's said in a thread is only saved to the hour"
}

const report_rule =
  "a person reports an answer once, and only a moderator who didn't write it dismisses that"

test "only another moderator hides an answer, or clears its reports" {
  (name, role) = each(("hana", Role.admin), ("bo", Role.member), ("mo", Role.moderator))
  var before = with_office("hana")
  before.company.reports.put((1, 1), [:attack])
  (tx, hidden) = (change_by(name, role), Answer { ..hanas, is_hidden: true })
  expect broken_rule_in(before, tx, db => db.company.answers.put((1, 1), hidden))
    == if name == "mo" {
      ""
    } else {
      "only a moderator who didn't write an answer hides or restores it"
    }

  expect broken_rule_in(before, tx, db => db.company.reports.remove((1, 1)))
    == if name == "mo" { "" } else { report_rule }
}

test "an answer's reports don't go as it's hidden, change, or grow without a mark in a diary" {
  var before = with_office("hana")
  before.company.reports.put((1, 1), [:attack])
  way = each(0..3)
  broken = broken_rule_in(before, change_by("mo", :moderator), db => match way {
    0 => {
      db.company.answers.put((1, 1), Answer { ..hanas, is_hidden: true })
      db.company.reports.remove((1, 1))
    }
    1 => db.company.reports.put((1, 1), [:unmasking])
    else => db.company.reports.put((1, 1), [:attack, :attack])
  })

  expect broken == report_rule
}

test "a report of an answer counts among a day's 50" {
  var before = with_office("hana")
  (count, is_counted) = (each(49, 50), each(true, false))
  edit_diary(edit before, "bo", diary => { diary.latest_day.reports = count })
  broken = broken_rule(before, "bo", :member, db => {
    db.company.reports.put((1, 1), [:attack])
    edit_diary(edit db, "bo", diary => {
      diary.reported_answers.add((1, 1))
      if is_counted { diary.latest_day.reports += 1 }
    })
  })

  expect (broken == "") == (count == 49 and is_counted)
}

const starter_rule =
  "only its starter asks about a thread or resolves it, while its opening post is shown"

const asked = Signal { kind: :asked, hour: Moment.epoch(), answers_before: 1 }

fn broken_by_signal(before: State, account: Str, signal: Signal) -> Text {
  broken_rule(before, account, :admin, db => db.forum.signals.put(1, signal))
}

test "only its starter asks about a thread or resolves it, and not once its opening post has gone" {
  var before = with_office("hana")
  signal = Signal { ..asked, kind: each(:asked, :resolved) }
  expect broken_by_signal(before, "ann", signal) == ""
  expect broken_by_signal(before, "hana", signal) == starter_rule
  expect broken_by_signal(before, "ann", Signal { ..signal, answers_before: 2 }) == starter_rule
  expect broken_by_signal(before, "ann", Signal { ..signal, hour: signal.hour + 1m })
    == "the time of what's said in a thread is only saved to the hour"
  _ = before.forum.posts.update(anns_post, post => { post.is_hidden = true })
  expect broken_by_signal(before, "ann", signal) == starter_rule
}

test "no change resolves a thread that's awaiting an answer, or drops what its starter asked" {
  var before = with_office("hana")
  before.forum.signals.put(1, asked)
  expect broken_by_signal(before, "ann", Signal { ..asked, kind: :resolved })
    == "a thread is only resolved while it's answered"
  expect broken_rule(before, "ann", :admin, db => db.forum.signals.remove(1)) == starter_rule
}

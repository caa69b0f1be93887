import ../share/house_rules { Ground }
import ./state { anns_post, broken_rule, edit_diary, force_post, force_post_as, fox, heron, sample }
import ./strikes { Contest, Reason, Ruling, Strike }

fn strike_given(given: Moment = Moment.epoch()) -> Strike {
  Strike { given, reasons: [Reason { ground: :attack, note: "Rude." }] }
}

fn with_strikes(count: Int) -> State {
  var db = sample()
  for number in 1..=count {
    force_post(edit db, 1, heron)
    db.forum.strikes.put((1, number), strike_given())
  }

  db
}

fn force_strike_as(edit db: State, account: Str) {
  db.forum.strikes.put(anns_post, strike_given())
  edit_diary(edit db, account, diary => { diary.struck.add(anns_post) })
}

test "only a moderator gives a strike, and never to their own post" {
  rule = "only a moderator who didn't write a post judges it"
  (account, role, expected) =
    each(("mo", Role.moderator, ""), ("bo", Role.member, rule), ("ann", Role.admin, rule))
  expect broken_rule(sample(), account, role, db => force_strike_as(edit db, account)) == expected
}

test "a strike can't be given a new date, or be erased and given again" {
  rule = "a post's strike is only counted once"
  later = strike_given(given: Moment.epoch() + 1h)
  expect broken_rule(
    with_strikes(each(0, 1)),
    "mo",
    :admin,
    db => db.forum.strikes.put(anns_post, later),
  ) == rule
  expect broken_rule(with_strikes(1), "mo", :admin, db => db.forum.strikes.remove(anns_post))
    == rule
}

test "no moderator rewrites, drops or reorders the reasons that were given" {
  (rude, spam) =
    (Reason { ground: :attack, note: "Rude." }, Reason { ground: :disruption, note: "Spam." })
  var before = with_strikes(1)
  _ = before.forum.strikes.update(anns_post, strike => { strike.reasons = [rude, spam] })
  changes: List<List<Reason>> = [
    [rude],
    [spam],
    [spam, rude],
    [Reason { ..rude, note: "Fine." }, spam],
    [rude, Reason { ..spam, ground: :attack }, spam],
  ]
  for reasons in changes {
    broken = broken_rule(before, "mo", :admin, db => {
      _ = db.forum.strikes.update(anns_post, strike => { strike.reasons = reasons })
    })

    expect broken == "nobody rewrites or drops a strike's reason"
  }
}

test "nobody posts while they're paused, under an old alias or a new one" {
  rule = "nobody posts while they're paused"
  expect broken_rule(with_strikes(2), "ann", :member, db => force_post_as(edit db, "ann", 1, heron))
    == ""
  expect broken_rule(with_strikes(3), "ann", :admin, db => force_post(edit db, 1, heron)) == rule
  expect broken_rule(with_strikes(3), "ann", :member, db => force_post_as(edit db, "ann", 2, fox))
    == rule
  expect broken_rule(with_strikes(3), "bo", :member, db => force_post_as(edit db, "bo", 1, fox))
    == ""
}

fn force_contest(edit db: State, text: Str) {
  _ = db.forum.strikes.update(anns_post, strike => {
    strike.contest = Contest { text, arrives: Moment.epoch() }
  })
}

fn force_ruling(edit db: State, ruling: Ruling?) {
  _ = db.forum.strikes.update(anns_post, strike => { strike.ruling = ruling })
}

const lifting = Ruling { verdict: :lifted, note: "Sorry.", at: Moment.epoch() }

test "only its writer contests a strike, and only once" {
  rule = "only its writer contests a strike, and only once"
  var before = with_strikes(1)
  expect broken_rule(before, "ann", :member, db => force_contest(edit db, "No")) == ""
  expect broken_rule(before, "mo", :admin, db => force_contest(edit db, "No")) == rule
  force_contest(edit before, "No")
  expect broken_rule(before, "ann", :member, db => force_contest(edit db, "Never")) == rule
}

test "a writer can't lift their own strike, and nobody can bring a lifted one back" {
  var before = with_strikes(1)
  expect broken_rule(before, "mo", :moderator, db => force_ruling(edit db, lifting)) == ""
  expect broken_rule(before, "ann", :admin, db => force_ruling(edit db, lifting))
    == "only a moderator who didn't write a post judges it"
  force_ruling(edit before, lifting)
  expect broken_rule(before, "mo", :admin, db => force_ruling(edit db, none))
    == "a lifted strike stays lifted"
}

test "a ruling isn't backdated, reworded or dropped, but an upheld strike can be lifted" {
  rule = "a ruling has its true date, and only a lift replaces it"
  upholding = Ruling { ..lifting, verdict: :upheld }
  var before = with_strikes(1)
  force_ruling(edit before, upholding)
  expect broken_rule(before, "mo", :moderator, db => force_ruling(edit db, lifting)) == ""
  replacement = each(
    some(Ruling { ..lifting, at: Moment.epoch() - 1h }),
    some(Ruling { ..upholding, note: "Reworded." }),
    none,
  )
  expect broken_rule(before, "mo", :admin, db => force_ruling(edit db, replacement)) == rule
}

test "only another moderator clears a post's reports" {
  (account, role) = each(("ann", Role.admin), ("bo", Role.member), ("mo", Role.moderator))
  var before = sample()
  before.forum.reports.put(anns_post, [:attack])
  broken = broken_rule(before, account, role, db => db.forum.reports.remove(anns_post))
  expect (broken == "") == (account == "mo")
}

const waiting_rule = "a report stays open until it's dismissed, or a reason names its rule"

test "a strike closes no report for another rule" {
  var before = sample()
  before.forum.reports.put(anns_post, [:unmasking, :attack, :unmasking])
  left = each(0..=2)
  broken = broken_rule(before, "mo", :moderator, db => {
    force_strike_as(edit db, "mo")
    db.forum.reports.remove(anns_post)
    if left > 0 {
      db.forum.reports.put(anns_post, List.filled(left, Ground.unmasking))
    }
  })

  expect broken == if left == 2 { "" } else { waiting_rule }
}

test "neither a lift nor hiding closes a report, even for the rule of an earlier reason" {
  var before = with_strikes(1)
  before.forum.reports.put(anns_post, [:attack])
  is_lift = each(true, false)
  broken = broken_rule(before, "mo", :moderator, db => {
    db.forum.reports.remove(anns_post)
    if is_lift {
      force_ruling(edit db, lifting)
    } else {
      _ = db.forum.posts.update(anns_post, post => { post.is_hidden = true })
    }
  })

  expect broken == waiting_rule
}

fn force_reports(edit db: State, reports: [Ground]) {
  db.forum.reports.put(anns_post, reports)
  edit_diary(edit db, "bo", diary => {
    diary.reported.add(anns_post)
    diary.latest_day.reports += 1
  })
}

test "a person reports a post once, and leaves the other reports alone" {
  rule = "a person gives a post one report and one reason at most"
  var before = sample()
  before.forum.reports.put(anns_post, [:attack])
  expect broken_rule(before, "bo", :member, db => force_reports(edit db, [:attack, :attack])) == ""
  expect broken_rule(before, "bo", :member, db => force_reports(edit db, [:disruption, :attack]))
    == "only a moderator who didn't write a post clears its reports"
  expect broken_rule(sample(), "bo", :member, db => force_reports(edit db, [:attack, :attack]))
    == rule
  force_reports(edit before, [:attack])
  expect broken_rule(before, "bo", :member, db => force_reports(edit db, [:attack, :attack]))
    == rule
}

test "a moderator gives a strike one reason" {
  var before = sample()
  force_strike_as(edit before, "mo")
  broken = broken_rule(before, "mo", :admin, db => {
    _ = db.forum.strikes.update(anns_post, strike => { strike.reasons += strike_given().reasons })
  })

  expect broken == "a person gives a post one report and one reason at most"
}

test "a strike is upheld once its contest has arrived, and two days later by whoever gave it" {
  (account, waited, is_allowed) = each<(Text, Duration?, Bool)>(
    ("mi", none, false),
    ("mi", some(-1ms), false),
    ("mi", some(0s), true),
    ("mo", some(48h - 1ms), false),
    ("mo", some(48h), true),
  )
  var before = sample()
  force_strike_as(edit before, "mo")
  _ = before.forum.strikes.update(anns_post, strike => {
    strike.contest = waited.map(time => Contest { text: "No", arrives: Moment.epoch() - time })
  })

  upholding = Ruling { ..lifting, verdict: :upheld }
  broken = broken_rule(before, account, :moderator, db => force_ruling(edit db, upholding))
  expect (broken == "") == is_allowed
}

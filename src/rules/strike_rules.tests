import ../roles { Role }
import ../strikes { Contest, Reason, Ruling }
import ./samples {
  anns_post, broken_rule, force_post, force_post_as, force_ruling, force_strike_as, fox, heron,
  lifting, sample, strike_given, with_strikes,
}

test "only a moderator gives a strike, and never to their own post" {
  rule = "only a moderator who didn't write a post judges it"
  (account, role, expected) =
    each(("mo", Role.moderator, ""), ("bo", Role.member, rule), ("ann", Role.admin, rule))
  expect broken_rule(sample(), account, role, db => force_strike_as(edit db, account)) == expected
}

test "a strike can't be given a new date, or be erased and given again" {
  rule = "a post's strike is only counted once"
  later = strike_given(given: Moment.epoch() + 1h)
  expect broken_rule(
    with_strikes(each(0, 1)),
    "mo",
    :admin,
    db => db.forum.strikes.put(anns_post, later),
  ) == rule
  expect broken_rule(with_strikes(1), "mo", :admin, db => db.forum.strikes.remove(anns_post))
    == rule
}

test "no moderator rewrites, drops or reorders the reasons that were given" {
  (rude, spam) =
    (Reason { ground: :attack, note: "Rude." }, Reason { ground: :disruption, note: "Spam." })
  var before = with_strikes(1)
  _ = before.forum.strikes.update(anns_post, strike => { strike.reasons = [rude, spam] })
  changes: List<List<Reason>> = [
    [rude],
    [spam],
    [spam, rude],
    [Reason { ..rude, note: "Fine." }, spam],
    [rude, Reason { ..spam, ground: :attack }, spam],
  ]
  for reasons in changes {
    broken = broken_rule(before, "mo", :admin, db => {
      _ = db.forum.strikes.update(anns_post, strike => { strike.reasons = reasons })
    })

    expect broken == "nobody rewrites or drops a strike's reason"
  }
}

test "nobody posts while they're paused, under an old alias or a new one" {
  rule = "nobody posts while they're paused"
  expect broken_rule(with_strikes(2), "ann", :member, db => force_post_as(edit db, "ann", 1, heron))
    == ""
  expect broken_rule(with_strikes(3), "ann", :admin, db => force_post(edit db, 1, heron)) == rule
  expect broken_rule(with_strikes(3), "ann", :member, db => force_post_as(edit db, "ann", 2, fox))
    == rule
  expect broken_rule(with_strikes(3), "bo", :member, db => force_post_as(edit db, "bo", 1, fox))
    == ""
}

fn force_contest(edit db: State, text: Str) {
  _ = db.forum.strikes.update(anns_post, strike => {
    strike.contest = Contest { text, arrives: Moment.epoch() }
  })
}

test "only its writer contests a strike, and only once" {
  rule = "only its writer contests a strike, and only once"
  var before = with_strikes(1)
  expect broken_rule(before, "ann", :member, db => force_contest(edit db, "No")) == ""
  expect broken_rule(before, "mo", :admin, db => force_contest(edit db, "No")) == rule
  force_contest(edit before, "No")
  expect broken_rule(before, "ann", :member, db => force_contest(edit db, "Never")) == rule
}

test "a writer can't lift their own strike, and nobody can bring a lifted one back" {
  var before = with_strikes(1)
  expect broken_rule(before, "mo", :moderator, db => force_ruling(edit db, lifting)) == ""
  expect broken_rule(before, "ann", :admin, db => force_ruling(edit db, lifting))
    == "only a moderator who didn't write a post judges it"
  force_ruling(edit before, lifting)
  expect broken_rule(before, "mo", :admin, db => force_ruling(edit db, none))
    == "a lifted strike stays lifted"
}

test "a ruling isn't backdated, reworded or dropped, but an upheld strike can be lifted" {
  rule = "a ruling has its true date, and only a lift replaces it"
  upholding = Ruling { ..lifting, verdict: :upheld }
  var before = with_strikes(1)
  force_ruling(edit before, upholding)
  expect broken_rule(before, "mo", :moderator, db => force_ruling(edit db, lifting)) == ""
  replacement = each(
    some(Ruling { ..lifting, at: Moment.epoch() - 1h }),
    some(Ruling { ..upholding, note: "Reworded." }),
    none,
  )
  expect broken_rule(before, "mo", :admin, db => force_ruling(edit db, replacement)) == rule
}

test "a strike is upheld once its contest has arrived, and two days later by whoever gave it" {
  (account, waited, is_allowed) = each<(Text, Duration?, Bool)>(
    ("mi", none, false),
    ("mi", some(-1ms), false),
    ("mi", some(0s), true),
    ("mo", some(48h - 1ms), false),
    ("mo", some(48h), true),
  )
  var before = sample()
  force_strike_as(edit before, "mo")
  _ = before.forum.strikes.update(anns_post, strike => {
    strike.contest = waited.map(time => Contest { text: "No", arrives: Moment.epoch() - time })
  })

  upholding = Ruling { ..lifting, verdict: :upheld }
  broken = broken_rule(before, account, :moderator, db => force_ruling(edit db, upholding))
  expect (broken == "") == is_allowed
}

import ../company { Answer }
import ../roles { Role }
import ./samples {
  anns_post, broken_rule, broken_rule_in, change_by, edit_diary, force_ruling, force_strike_as,
  hanas, lifting, sample, strike_given, with_office, with_strikes,
}

test "only another moderator clears a post's reports" {
  (account, role) = each(("ann", Role.admin), ("bo", Role.member), ("mo", Role.moderator))
  var before = sample()
  before.forum.reports.put(anns_post, [:attack])
  broken = broken_rule(before, account, role, db => db.forum.reports.remove(anns_post))
  expect (broken == "") == (account == "mo")
}

const waiting_rule = "a report stays open until it's dismissed, or a reason names its rule"

test "a strike closes no report for another rule" {
  var before = sample()
  before.forum.reports.put(anns_post, [:unmasking, :attack, :unmasking])
  left = each(0..=2)
  broken = broken_rule(before, "mo", :moderator, db => {
    force_strike_as(edit db, "mo")
    db.forum.reports.remove(anns_post)
    if left > 0 {
      db.forum.reports.put(anns_post, List.filled(left, Ground.unmasking))
    }
  })

  expect broken == if left == 2 { "" } else { waiting_rule }
}

test "neither a lift nor hiding closes a report, even for the rule of an earlier reason" {
  var before = with_strikes(1)
  before.forum.reports.put(anns_post, [:attack])
  is_lift = each(true, false)
  broken = broken_rule(before, "mo", :moderator, db => {
    db.forum.reports.remove(anns_post)
    if is_lift {
      force_ruling(edit db, lifting)
    } else {
      _ = db.forum.posts.update(anns_post, post => { post.is_hidden = true })
    }
  })

  expect broken == waiting_rule
}

fn force_reports(edit db: State, reports: [Ground]) {
  db.forum.reports.put(anns_post, reports)
  edit_diary(edit db, "bo", diary => {
    diary.reported.add(anns_post)
    diary.latest_day.reports += 1
  })
}

test "a person reports a post once, and leaves the other reports alone" {
  rule = "a person gives a post one report and one reason at most"
  var before = sample()
  before.forum.reports.put(anns_post, [:attack])
  expect broken_rule(before, "bo", :member, db => force_reports(edit db, [:attack, :attack])) == ""
  expect broken_rule(before, "bo", :member, db => force_reports(edit db, [:disruption, :attack]))
    == "only a moderator who didn't write a post clears its reports"
  expect broken_rule(sample(), "bo", :member, db => force_reports(edit db, [:attack, :attack]))
    == rule
  force_reports(edit before, [:attack])
  expect broken_rule(before, "bo", :member, db => force_reports(edit db, [:attack, :attack]))
    == rule
}

test "a moderator gives a strike one reason" {
  var before = sample()
  force_strike_as(edit before, "mo")
  broken = broken_rule(before, "mo", :admin, db => {
    _ = db.forum.strikes.update(anns_post, strike => { strike.reasons += strike_given().reasons })
  })

  expect broken == "a person gives a post one report and one reason at most"
}

const report_rule =
  "a person reports an answer once, and only a moderator who didn't write it dismisses that"

test "only another moderator clears an answer's reports" {
  (name, role) = each(("hana", Role.admin), ("bo", Role.member), ("mo", Role.moderator))
  var before = with_office("hana")
  before.company.reports.put((1, 1), [:attack])
  expect broken_rule_in(before, change_by(name, role), db => db.company.reports.remove((1, 1)))
    == if name == "mo" { "" } else { report_rule }
}

test "an answer's reports don't go as it's hidden, change, or grow without a mark in a diary" {
  var before = with_office("hana")
  before.company.reports.put((1, 1), [:attack])
  way = each(0..3)
  broken = broken_rule_in(before, change_by("mo", :moderator), db => match way {
    0 => {
      db.company.answers.put((1, 1), Answer { ..hanas, is_hidden: true })
      db.company.reports.remove((1, 1))
    }
    1 => db.company.reports.put((1, 1), [:unmasking])
    else => db.company.reports.put((1, 1), [:attack, :attack])
  })

  expect broken == report_rule
}

import ./rules/samples { broken_rule, sample }

test "only its owner dismisses a notice, and nobody rewrites one or brings it back" {
  rule = "a notice stays until its owner dismisses it, and doesn't come back"
  disabling = Disabling { at: Moment.epoch(), admin_email: "admin@example.com" }
  was = History { disablings: [disabling, disabling], dismissed: 1 }
  var before = sample()
  before.disablings.by_account.put("bo", was)
  (account, history, expected) = each(
    ("bo", History { ..was, dismissed: 2 }, ""),
    ("admin", History { ..was, dismissed: 2 }, rule),
    ("bo", History { ..was, dismissed: 0 }, rule),
    ("admin", History { ..was, disablings: [disabling] }, rule),
    (
      "admin",
      History { ..was, disablings: [disabling, Disabling { ..disabling, admin_email: "" }] },
      rule,
    ),
  )
  expect broken_rule(before, account, :admin, db => db.disablings.by_account.put("bo", history))
    == expected
}

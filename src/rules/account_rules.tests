import ./samples { broken_rule, sample }

const closing_rule =
  "only its owner closes an account, unless they're an admin, and it stays closed"

test "only its owner closes an account, and not while they're an admin" {
  (account, role) = (each("gi", "bo"), each(Role.all))
  expect broken_rule(sample(), account, role, db => db.closed.put("gi", ()))
    == if account == "gi" and role is not :admin { "" } else { closing_rule }
}

test "nobody opens a closed account" {
  var before = sample()
  before.closed.put("gi", ())
  expect broken_rule(before, each("gi", "bo"), each(Role.all), db => db.closed.remove("gi"))
    == closing_rule
}

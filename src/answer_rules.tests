import ./state { broken_rule, sample }

// Ann has started thread 1, and Hana has an office.
fn with_office() -> State {
  var db = sample()
  db.company.offices.put("hana", "Head of People")
  db
}

test "only an admin gives, changes or removes an office" {
  (role, way) = (each(Role.all), each(0..3))
  broken = broken_rule(with_office(), "hana", role, db => match way {
    0 => db.company.offices.put("bo", "Chief of Staff")
    1 => db.company.offices.put("hana", "Chief of Staff")
    else => db.company.offices.remove("hana")
  })

  expect broken == if role is :admin { "" } else { "only an admin changes an office" }
}

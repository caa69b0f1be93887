import ./samples {
  broken_by_adding, broken_rule, broken_rule_in, change_by, hanas, sample, with_office,
}

test "only an admin gives, changes or removes an office" {
  (role, way) = (each(Role.all), each(0..3))
  broken = broken_rule(with_office("hana"), "hana", role, db => match way {
    0 => db.company.offices.put("bo", "Chief of Staff")
    1 => db.company.offices.put("hana", "Chief of Staff")
    else => db.company.offices.remove("hana")
  })

  expect broken == if role is :admin { "" } else { "only an admin changes an office" }
}

test "an answer needs an office, and has its writer's own address and that office" {
  rule = "an answer is signed with its writer's own address and office"
  (hana, ivo) = (change_by("hana", :admin), change_by("ivo", :admin))
  before = with_office(hana.user_id)
  expect broken_by_adding(before, hana, hanas) == ""
  expect broken_by_adding(before, hana, Answer { ..hanas, office: "Founder" }) == rule
  expect broken_by_adding(with_office(ivo.user_id), ivo, hanas) == rule
  expect broken_by_adding(sample(), hana, hanas) == rule
}

test "not even its writer can rewrite or erase an answer" {
  (hana, way) = (change_by("hana", :admin), each(0..5))
  broken = broken_rule_in(with_office(hana.user_id), hana, db => match way {
    0 => db.company.answers.put((1, 1), Answer { ..hanas, text: "Never." })
    1 => db.company.answers.put((1, 1), Answer { ..hanas, office: "Founder" })
    2 => db.company.answers.put((1, 1), Answer { ..hanas, address: "ivo@example.com" })
    3 => db.company.answers.put((1, 1), Answer { ..hanas, hour: hanas.hour + 1h })
    else => db.company.answers.remove((1, 1))
  })

  expect broken == "nobody rewrites or withdraws an answer"
}

test "only another moderator hides an answer" {
  (name, role) = each(("hana", Role.admin), ("bo", Role.member), ("mo", Role.moderator))
  var before = with_office("hana")
  before.company.reports.put((1, 1), [:attack])
  (tx, hidden) = (change_by(name, role), Answer { ..hanas, is_hidden: true })
  expect broken_rule_in(before, tx, db => db.company.answers.put((1, 1), hidden))
    == if name == "mo" {
      ""
    } else {
      "only a moderator who didn't write an answer hides or restores it"
    }
}

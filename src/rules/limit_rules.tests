import ../company { add_answer }
import ./samples {
  anns_post, broken_by_adding, broken_rule, broken_rule_in, change_by, edit_diary, force_post,
  force_post_as, fox, hanas, heron, sample, with_office,
}

const flood_rule = "nobody adds over 200 posts or 50 reports in a day"

test "a day's 201st post is refused under any alias, as is one that isn't counted" {
  var before = sample()
  count = each(199, 200)
  edit_diary(edit before, "ann", diary => { diary.latest_day.posts = count })
  expect broken_rule(before, "ann", :admin, db => force_post_as(edit db, "ann", 2, fox))
    == if count == 199 { "" } else { flood_rule }
  expect broken_rule(before, "ann", :admin, db => force_post(edit db, 1, heron)) == flood_rule
}

test "a day's 51st report is refused, as is one that isn't counted" {
  var before = sample()
  (count, is_counted) = (each(49, 50), each(true, false))
  edit_diary(edit before, "bo", diary => { diary.latest_day.reports = count })
  broken = broken_rule(before, "bo", :member, db => {
    db.forum.reports.put(anns_post, [:attack])
    edit_diary(edit db, "bo", diary => {
      diary.reported.add(anns_post)
      if is_counted { diary.latest_day.reports += 1 }
    })
  })

  expect broken == if count == 49 and is_counted { "" } else { flood_rule }
}

test "a report of an answer counts among a day's 50" {
  var before = with_office("hana")
  (count, is_counted) = (each(49, 50), each(true, false))
  edit_diary(edit before, "bo", diary => { diary.latest_day.reports = count })
  broken = broken_rule(before, "bo", :member, db => {
    db.company.reports.put((1, 1), [:attack])
    edit_diary(edit db, "bo", diary => {
      diary.reported_answers.add((1, 1))
      if is_counted { diary.latest_day.reports += 1 }
    })
  })

  expect (broken == "") == (count == 49 and is_counted)
}

test "nobody starts their day's count again" {
  broken = broken_rule(sample(), "ann", :member, db => {
    edit_diary(edit db, "ann", diary => { diary.latest_day.day += 1 })
  })

  expect broken == flood_rule
}

test "no change adds posts past the 1,000 that a thread may show" {
  var before = sample()
  (shown, added) = (each(998..=1_001), each(1, 2))
  for _ in 0..=shown { force_post(edit before, 1, heron) }
  _ = before.forum.posts.update((1, 2), post => { post.is_withdrawn = true })
  _ = before.forum.posts.update((1, 3), post => { post.is_hidden = true })
  broken = broken_rule(before, "ann", :admin, db => {
    for _ in 0..added { force_post_as(edit db, "ann", 1, heron) }
  })

  expect broken
    == if shown + added <= 1_000 { "" } else { "a thread that shows 1,000 posts takes no reply" }
  expect broken_rule(before, "ann", :member, db => force_post_as(edit db, "ann", 2, fox)) == ""
}

const room_rule = "a thread only takes an answer while it shows its opening post, and fewer than 20"

test "no change adds answers past the 20 that a thread may show" {
  (hana, shown, added) = (change_by("hana"), each(18..=21), each(1, 2))
  var before = with_office(hana.user_id)
  _ = before.company.answers.update((1, 1), answer => { answer.is_hidden = true })
  for _ in 0..shown { _ = add_answer(edit before.company.answers, 1, hanas) }
  broken = broken_rule_in(before, hana, db => {
    for _ in 0..added { _ = add_answer(edit db.company.answers, 1, hanas) }
  })

  expect broken == if shown + added <= 20 { "" } else { room_rule }
}

test "no change answers a thread whose opening post is withdrawn or hidden" {
  (hana, is_hidden) = (change_by("hana"), each(false, true))
  var before = with_office(hana.user_id)
  _ = before.forum.posts.update(anns_post, post => {
    (post.is_hidden, post.is_withdrawn) = (is_hidden, not is_hidden)
  })

  expect broken_by_adding(before, hana, hanas) == room_rule
}

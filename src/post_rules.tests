import ./diaries { Diary }
import ./forum { Post }
import ./roles { Role }
import ./state { anns_post, broken_rule, edit_diary, force_post, force_post_as, fox, heron, sample }

test "nobody writes in another's diary" {
  expect broken_rule(sample(), "bo", :member, db => force_post_as(edit db, "bo", 1, fox)) == ""
  expect broken_rule(sample(), "cy", :admin, db => force_post_as(edit db, "bo", 1, fox))
    == "nobody writes in another's diary"
}

test "a person keeps one alias throughout a thread" {
  rule = "a person keeps one alias throughout a thread"
  expect broken_rule(sample(), "ann", :member, db => force_post_as(edit db, "ann", 1, fox)) == rule
  expect broken_rule(sample(), "ann", :member, db => force_post_as(edit db, "ann", 1, heron)) == ""
}

test "an alias can't be taken from another, worn again, or held for later" {
  rule = "a new alias has never been used"
  expect broken_rule(sample(), "bo", :member, db => force_post_as(edit db, "bo", 1, heron)) == rule
  expect broken_rule(sample(), "ann", :member, db => force_post_as(edit db, "ann", 2, heron))
    == rule
  held = broken_rule(sample(), "bo", :member, db => {
    edit_diary(edit db, "bo", diary => { diary.aliases[1] = fox })
  })

  expect held == rule
}

test "a post is signed with its writer's alias in that thread" {
  rule = "a post is signed with its writer's alias"
  expect broken_rule(sample(), "bo", :admin, db => force_post(edit db, 1, heron)) == rule
  expect broken_rule(sample(), "ann", :member, db => force_post(edit db, 2, heron)) == rule
}

test "not even its writer can rewrite or erase a post" {
  way = each(0..7)
  broken = broken_rule(sample(), "ann", :admin, db => match way {
    0 => _ = db.forum.posts.update(anns_post, post => { post.text = "Goodbye" })
    1 => _ = db.forum.posts.update(anns_post, post => { post.alias = fox })
    2 => _ = db.forum.threads.update(1, thread => { thread.title = "Perks" })
    3 => _ = db.forum.threads.update(1, thread => { thread.topic = :other })
    4 => _ = db.forum.posts.update(anns_post, post => { post.reply_to = 1 })
    5 => _ = db.forum.posts.update(anns_post, post => { post.hour += 1h })
    else => db.forum.posts.remove(anns_post)
  })

  expect broken == "nobody rewrites a post"
}

test "only its writer withdraws a post, and only another moderator hides it" {
  (account, role) = each(("ann", Role.admin), ("bo", Role.member), ("mo", Role.moderator))
  withdrawing = broken_rule(sample(), account, role, db => {
    _ = db.forum.posts.update(anns_post, post => { post.is_withdrawn = true })
  })

  hiding = broken_rule(sample(), account, role, db => {
    _ = db.forum.posts.update(anns_post, post => { post.is_hidden = true })
  })

  expect (withdrawing == "") == (account == "ann")
  expect (hiding == "") == (account == "mo")
}

test "not even its writer brings a withdrawn post back" {
  var before = sample()
  _ = before.forum.posts.update(anns_post, post => { post.is_withdrawn = true })
  broken = broken_rule(before, "ann", :admin, db => {
    _ = db.forum.posts.update(anns_post, post => { post.is_withdrawn = false })
  })

  expect broken == "a withdrawn post stays withdrawn"
}

test "nobody adds to a post's agreements without it going in their diary" {
  broken = broken_rule(sample(), "bo", :member, db => {
    _ = db.forum.posts.update(anns_post, post => { post.agreements += 1 })
  })

  expect broken == "a person counts once among those who agree"
}

test "a diary's mark doesn't come or go without the post's count" {
  var before = sample()
  was_marked = each(false, true)
  if was_marked {
    edit_diary(edit before, "bo", diary => { diary.agreed.add(anns_post) })
  }

  broken = broken_rule(before, "bo", :member, db => {
    edit_diary(edit db, "bo", diary => {
      diary.agreed = if was_marked { Set() } else { Set.of([anns_post]) }
    })
  })

  expect broken == "a person counts once among those who agree"
}

test "nobody forgets having reported a post or an answer, or given a strike" {
  var before = sample()
  marks = Set.of([anns_post])
  marked =
    each(Diary { reported: marks }, Diary { struck: marks }, Diary { reported_answers: marks })
  edit_diary(edit before, "mo", diary => { diary = marked })
  broken = broken_rule(before, "mo", :admin, db => edit_diary(edit db, "mo", diary => {
    diary = Diary {}
  }))

  expect broken == "a diary keeps its marks for reports and strikes"
}

test "a post doesn't have the minute that it was written" {
  rule = "the time of what's said in a thread is only saved to the hour"
  exact = Moment.epoch() + 1m
  post = Post { alias: heron, text: "Hello", hour: exact }
  expect broken_rule(sample(), "ann", :member, db => db.forum.posts.put((1, 2), post)) == rule
}

const flood_rule = "nobody adds over 200 posts or 50 reports in a day"

test "a day's 201st post is refused under any alias, as is one that isn't counted" {
  var before = sample()
  count = each(199, 200)
  edit_diary(edit before, "ann", diary => { diary.latest_day.posts = count })
  expect broken_rule(before, "ann", :admin, db => force_post_as(edit db, "ann", 2, fox))
    == if count == 199 { "" } else { flood_rule }
  expect broken_rule(before, "ann", :admin, db => force_post(edit db, 1, heron)) == flood_rule
}

test "a day's 51st report is refused, as is one that isn't counted" {
  var before = sample()
  (count, is_counted) = (each(49, 50), each(true, false))
  edit_diary(edit before, "bo", diary => { diary.latest_day.reports = count })
  broken = broken_rule(before, "bo", :member, db => {
    db.forum.reports.put(anns_post, [:attack])
    edit_diary(edit db, "bo", diary => {
      diary.reported.add(anns_post)
      if is_counted { diary.latest_day.reports += 1 }
    })
  })

  expect broken == if count == 49 and is_counted { "" } else { flood_rule }
}

test "nobody starts their day's count again" {
  broken = broken_rule(sample(), "ann", :member, db => {
    edit_diary(edit db, "ann", diary => { diary.latest_day.day += 1 })
  })

  expect broken == flood_rule
}

test "no change adds posts past the 1,000 that a thread may show" {
  var before = sample()
  (shown, added) = (each(998..=1_001), each(1, 2))
  for _ in 0..=shown { force_post(edit before, 1, heron) }
  _ = before.forum.posts.update((1, 2), post => { post.is_withdrawn = true })
  _ = before.forum.posts.update((1, 3), post => { post.is_hidden = true })
  broken = broken_rule(before, "ann", :admin, db => {
    for _ in 0..added { force_post_as(edit db, "ann", 1, heron) }
  })

  expect broken
    == if shown + added <= 1_000 { "" } else { "a thread that shows 1,000 posts takes no reply" }
  expect broken_rule(before, "ann", :member, db => force_post_as(edit db, "ann", 2, fox)) == ""
}

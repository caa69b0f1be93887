import ../roles { Role }
import ./samples { anns_post, broken_rule, edit_diary, fox, sample }

test "not even its writer can rewrite or erase a post" {
  way = each(0..7)
  broken = broken_rule(sample(), "ann", :admin, db => match way {
    0 => _ = db.forum.posts.update(anns_post, post => { post.text = "Goodbye" })
    1 => _ = db.forum.posts.update(anns_post, post => { post.alias = fox })
    2 => _ = db.forum.threads.update(1, thread => { thread.title = "Perks" })
    3 => _ = db.forum.threads.update(1, thread => { thread.topic = :other })
    4 => _ = db.forum.posts.update(anns_post, post => { post.reply_to = 1 })
    5 => _ = db.forum.posts.update(anns_post, post => { post.hour += 1h })
    else => db.forum.posts.remove(anns_post)
  })

  expect broken == "nobody rewrites a post"
}

test "only its writer withdraws a post, and only another moderator hides it" {
  (account, role) = each(("ann", Role.admin), ("bo", Role.member), ("mo", Role.moderator))
  withdrawing = broken_rule(sample(), account, role, db => {
    _ = db.forum.posts.update(anns_post, post => { post.is_withdrawn = true })
  })

  hiding = broken_rule(sample(), account, role, db => {
    _ = db.forum.posts.update(anns_post, post => { post.is_hidden = true })
  })

  expect (withdrawing == "") == (account == "ann")
  expect (hiding == "") == (account == "mo")
}

test "not even its writer brings a withdrawn post back" {
  var before = sample()
  _ = before.forum.posts.update(anns_post, post => { post.is_withdrawn = true })
  broken = broken_rule(before, "ann", :admin, db => {
    _ = db.forum.posts.update(anns_post, post => { post.is_withdrawn = false })
  })

  expect broken == "a withdrawn post stays withdrawn"
}

test "nobody adds to a post's agreements without it going in their diary" {
  broken = broken_rule(sample(), "bo", :member, db => {
    _ = db.forum.posts.update(anns_post, post => { post.agreements += 1 })
  })

  expect broken == "a person counts once among those who agree"
}

test "a diary's mark doesn't come or go without the post's count" {
  var before = sample()
  was_marked = each(false, true)
  if was_marked {
    edit_diary(edit before, "bo", diary => { diary.agreed.add(anns_post) })
  }

  broken = broken_rule(before, "bo", :member, db => {
    edit_diary(edit db, "bo", diary => {
      diary.agreed = if was_marked { Set() } else { Set.of([anns_post]) }
    })
  })

  expect broken == "a person counts once among those who agree"
}

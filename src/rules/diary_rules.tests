import ../diaries { Diary }
import ./samples {
  anns_post, broken_rule, edit_diary, force_post, force_post_as, fox, heron, sample,
}

test "nobody writes in another's diary" {
  expect broken_rule(sample(), "bo", :member, db => force_post_as(edit db, "bo", 1, fox)) == ""
  expect broken_rule(sample(), "cy", :admin, db => force_post_as(edit db, "bo", 1, fox))
    == "nobody writes in another's diary"
}

test "a person keeps one alias throughout a thread" {
  rule = "a person keeps one alias throughout a thread"
  expect broken_rule(sample(), "ann", :member, db => force_post_as(edit db, "ann", 1, fox)) == rule
  expect broken_rule(sample(), "ann", :member, db => force_post_as(edit db, "ann", 1, heron)) == ""
}

test "an alias can't be taken from another, worn again, or held for later" {
  rule = "a new alias has never been used"
  expect broken_rule(sample(), "bo", :member, db => force_post_as(edit db, "bo", 1, heron)) == rule
  expect broken_rule(sample(), "ann", :member, db => force_post_as(edit db, "ann", 2, heron))
    == rule
  held = broken_rule(sample(), "bo", :member, db => {
    edit_diary(edit db, "bo", diary => { diary.aliases[1] = fox })
  })

  expect held == rule
}

test "a post is signed with its writer's alias in that thread" {
  rule = "a post is signed with its writer's alias"
  expect broken_rule(sample(), "bo", :admin, db => force_post(edit db, 1, heron)) == rule
  expect broken_rule(sample(), "ann", :member, db => force_post(edit db, 2, heron)) == rule
}

test "nobody forgets having reported a post or an answer, or given a strike" {
  var before = sample()
  marks = Set.of([anns_post])
  marked =
    each(Diary { reported: marks }, Diary { struck: marks }, Diary { reported_answers: marks })
  edit_diary(edit before, "mo", diary => { diary = marked })
  broken = broken_rule(before, "mo", :admin, db => edit_diary(edit db, "mo", diary => {
    diary = Diary {}
  }))

  expect broken == "a diary keeps its marks for reports and strikes"
}

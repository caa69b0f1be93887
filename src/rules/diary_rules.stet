// The rules about a diary: its aliases and its marks. They only look at the caller's, since
// `State.rules` lets nobody write in another's.
import server/backend { Tx }
import ../forum { has_alias }
import ../state { State }

pub fn enforce(before: State, after: State, edit tx: Tx) {
  one_alias = tx.keeps_rule(
    "a person keeps one alias throughout a thread",
    aliases_are_kept(before, after, tx),
  )
  proved require one_alias

  unused_alias =
    tx.keeps_rule("a new alias has never been used", new_aliases_are_unused(before, after, tx))
  proved require unused_alias

  signed = tx.keeps_rule(
    "a post is signed with its writer's alias",
    posts_are_signed_by_their_writer(before, after, tx),
  )
  proved require signed

  marks_stay = tx.keeps_rule(
    "a diary keeps its marks for reports and strikes",
    marks_are_kept(before, after, tx),
  )
  proved require marks_stay
}

fn aliases_are_kept(before: State, after: State, tx: Tx) -> Bool {
  diary = after.diaries.of_actor(tx)
  before.diaries.of_actor(tx).aliases.all((thread, alias) => diary.wears(thread, alias))
}

// A new alias has to sign a post in the same change, or two people could each be holding it.
fn new_aliases_are_unused(before: State, after: State, tx: Tx) -> Bool {
  old_diary = before.diaries.of_actor(tx)
  after.diaries.of_actor(tx).aliases.all((thread, alias) => {
    old_diary.wears(thread, alias)
      or (not has_alias(before.forum.posts, alias) and has_alias(after.forum.posts, alias))
  })
}

fn posts_are_signed_by_their_writer(before: State, after: State, tx: Tx) -> Bool {
  diary = after.diaries.of_actor(tx)
  after.forum.posts.all_changes(before.forum.posts, (id, old_post, new_post) => {
    old_post is not none or (new_post is some(post) and diary.wrote(id, post))
  })
}

// These marks are all that stops a second report or reason, or a moderator's own second opinion.
fn marks_are_kept(before: State, after: State, tx: Tx) -> Bool {
  (was, diary) = (before.diaries.of_actor(tx), after.diaries.of_actor(tx))
  was.reported.all(id => diary.reported.has(id))
    and was.struck.all(id => diary.struck.has(id))
    and was.reported_answers.all(id => diary.reported_answers.has(id))
}

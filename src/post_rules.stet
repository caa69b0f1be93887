// The rules about aliases and posts, each of which compares the State before a change with the
// State after it. `State.rules` enforces them.
import server/backend { Tx }
import ../share/post_ids { PostId, thread_of }
import ./forum { count_shown, has_alias }
import ./state { State }
import ./strike_rules { is_writer, may_moderate }

pub fn aliases_are_kept(before: State, after: State, tx: Tx) -> Bool {
  diary = after.diaries.of_actor(tx)
  before.diaries.of_actor(tx).aliases.all((thread, alias) => diary.wears(thread, alias))
}

// A new alias has to sign a post in the same change, or two people could each be holding it.
pub fn new_aliases_are_unused(before: State, after: State, tx: Tx) -> Bool {
  old_diary = before.diaries.of_actor(tx)
  after.diaries.of_actor(tx).aliases.all((thread, alias) => {
    old_diary.wears(thread, alias)
      or (not has_alias(before.forum.posts, alias) and has_alias(after.forum.posts, alias))
  })
}

pub fn posts_are_signed_by_their_writer(before: State, after: State, tx: Tx) -> Bool {
  diary = after.diaries.of_actor(tx)
  after.forum.posts.all_changes(before.forum.posts, (id, old_post, new_post) => {
    old_post is not none or (new_post is some(post) and diary.wrote(id, post))
  })
}

pub fn nothing_is_rewritten(before: State, after: State) -> Bool {
  keeps_threads = after.forum.threads.all_changes(before.forum.threads, (_, old_thread, thread) => {
    was = old_thread else return true
    thread?.title == was.title and thread?.topic == was.topic
  })

  keeps_threads and after.forum.posts.all_changes(before.forum.posts, (_, old_post, new_post) => {
    was = old_post else return true
    post = new_post else return false
    post.alias == was.alias
      and post.text == was.text
      and post.hour == was.hour
      and post.reply_to == was.reply_to
  })
}

pub fn only_writers_withdraw(before: State, after: State, tx: Tx) -> Bool {
  after.forum.posts.all_changes(before.forum.posts, (id, old_post, new_post) => {
    was = old_post else return true
    new_post?.is_withdrawn == was.is_withdrawn or is_writer(before, tx, id)
  })
}

pub fn withdrawn_posts_stay_withdrawn(before: State, after: State) -> Bool {
  after.forum.posts.all_changes(before.forum.posts, (_, old_post, new_post) => {
    old_post?.is_withdrawn != true or new_post?.is_withdrawn == true
  })
}

pub fn only_moderators_hide(before: State, after: State, tx: Tx) -> Bool {
  after.forum.posts.all_changes(before.forum.posts, (id, old_post, new_post) => {
    was = old_post else return true
    new_post?.is_hidden == was.is_hidden or may_moderate(before, tx, id)
  })
}

// A post's count and the mark in the caller's diary only move together. If the mark could go by
// itself, they could agree again.
pub fn agreements_count_once(before: State, after: State, tx: Tx) -> Bool {
  (agreed, agrees) = (before.diaries.of_actor(tx).agreed, after.diaries.of_actor(tx).agreed)
  after.forum.posts.all_changes(before.forum.posts, (id, _, _) => {
    others_who_agree(after, agrees, id) == others_who_agree(before, agreed, id)
  })
    and all_differences(agreed, agrees, id => {
      others_who_agree(after, agrees, id) == others_who_agree(before, agreed, id)
    })
}

fn others_who_agree(db: State, marks: Set<PostId>, id: PostId) -> i128 {
  i128(db.forum.posts.get(id)?.agreements else 0) - (if marks.has(id) { 1 } else { 0 })
}

// Whether `rule` is true of each id that's in just one of the sets.
fn all_differences(first: Set<PostId>, second: Set<PostId>, rule: fn(PostId) -> Bool) -> Bool {
  first.all(id => second.has(id) or rule(id)) and second.all(id => first.has(id) or rule(id))
}

// These marks are all that stops a second report or reason, or a moderator's own second opinion.
pub fn marks_are_kept(before: State, after: State, tx: Tx) -> Bool {
  (was, diary) = (before.diaries.of_actor(tx), after.diaries.of_actor(tx))
  was.reported.all(id => diary.reported.has(id))
    and was.struck.all(id => diary.struck.has(id))
    and was.reported_answers.all(id => diary.reported_answers.has(id))
}

// Each new post or report is counted in its sender's diary, and the counts change in no other way.
pub fn nobody_floods(before: State, after: State, tx: Tx) -> Bool {
  (was, diary) = (before.diaries.of_actor(tx), after.diaries.of_actor(tx))
  (earlier, today) = (was.added_today(tx.now), diary.added_today(tx.now))
  new_posts = after.forum.posts.size() - before.forum.posts.size()
  new_reports = (diary.reported.size - was.reported.size)
    + (diary.reported_answers.size - was.reported_answers.size)
  today.posts - earlier.posts == new_posts
    and today.reports - earlier.reports == new_reports
    and (new_posts == 0 or today.posts <= 200)
    and (new_reports == 0 or today.reports <= 50)
}

// This is only about new posts, so showing a hidden one again can take a thread past the limit.
pub fn full_threads_take_no_replies(before: State, after: State) -> Bool {
  after.forum.posts.all_changes(before.forum.posts, (id, old_post, _) => {
    thread = thread_of(id)
    is_new_reply = old_post is none and before.forum.threads.has(thread)
    not is_new_reply
      or (count_shown(before.forum.posts, thread) < 1_000
        and count_shown(after.forum.posts, thread) <= 1_000)
  })
}

pub fn only_hours_are_saved(before: State, after: State) -> Bool {
  after.forum.posts.all_new_values(before.forum.posts, post => post.hour, is_on_the_hour)
    and after.company.answers.all_new_values(before.company.answers, it => it.hour, is_on_the_hour)
    and after.forum.signals.all_new_values(before.forum.signals, it => it.hour, is_on_the_hour)
}

fn is_on_the_hour(moment: Moment) -> Bool { moment.ms().floor_mod(3_600_000) == 0 }

// The rules about a post once it's written: withdrawing it, hiding it and agreeing with it.
import server/backend { Tx }
import ../../share/post_ids { PostId }
import ../state { State }
import ./caller { is_writer, may_moderate }

pub fn enforce(before: State, after: State, edit tx: Tx) {
  not_rewritten = tx.keeps_rule("nobody rewrites a post", nothing_is_rewritten(before, after))
  proved require not_rewritten

  own_withdrawal =
    tx.keeps_rule("only its writer withdraws a post", only_writers_withdraw(before, after, tx))
  proved require own_withdrawal

  stays_withdrawn =
    tx.keeps_rule("a withdrawn post stays withdrawn", withdrawn_posts_stay_withdrawn(before, after))
  proved require stays_withdrawn

  hidden_fairly = tx.keeps_rule(
    "only a moderator who didn't write a post hides or restores it",
    only_moderators_hide(before, after, tx),
  )
  proved require hidden_fairly

  agreed_once = tx.keeps_rule(
    "a person counts once among those who agree",
    agreements_count_once(before, after, tx),
  )
  proved require agreed_once
}

fn nothing_is_rewritten(before: State, after: State) -> Bool {
  keeps_threads = after.forum.threads.all_changes(before.forum.threads, (_, old_thread, thread) => {
    was = old_thread else return true
    thread?.title == was.title and thread?.topic == was.topic
  })

  keeps_threads and after.forum.posts.all_changes(before.forum.posts, (_, old_post, new_post) => {
    was = old_post else return true
    post = new_post else return false
    post.alias == was.alias
      and post.text == was.text
      and post.hour == was.hour
      and post.reply_to == was.reply_to
  })
}

fn only_writers_withdraw(before: State, after: State, tx: Tx) -> Bool {
  after.forum.posts.all_changes(before.forum.posts, (id, old_post, new_post) => {
    was = old_post else return true
    new_post?.is_withdrawn == was.is_withdrawn or is_writer(before, tx, id)
  })
}

fn withdrawn_posts_stay_withdrawn(before: State, after: State) -> Bool {
  after.forum.posts.all_changes(before.forum.posts, (_, old_post, new_post) => {
    old_post?.is_withdrawn != true or new_post?.is_withdrawn == true
  })
}

fn only_moderators_hide(before: State, after: State, tx: Tx) -> Bool {
  after.forum.posts.all_changes(before.forum.posts, (id, old_post, new_post) => {
    was = old_post else return true
    new_post?.is_hidden == was.is_hidden or may_moderate(before, tx, id)
  })
}

// A post's count and the mark in the caller's diary only move together. If the mark could go by
// itself, they could agree again.
fn agreements_count_once(before: State, after: State, tx: Tx) -> Bool {
  (agreed, agrees) = (before.diaries.of_actor(tx).agreed, after.diaries.of_actor(tx).agreed)
  after.forum.posts.all_changes(before.forum.posts, (id, _, _) => {
    others_who_agree(after, agrees, id) == others_who_agree(before, agreed, id)
  })
    and all_differences(agreed, agrees, id => {
      others_who_agree(after, agrees, id) == others_who_agree(before, agreed, id)
    })
}

fn others_who_agree(db: State, marks: Set<PostId>, id: PostId) -> i128 {
  i128(db.forum.posts.get(id)?.agreements else 0) - (if marks.has(id) { 1 } else { 0 })
}

// Whether `rule` is true of each id that's in just one of the sets.
fn all_differences(first: Set<PostId>, second: Set<PostId>, rule: fn(PostId) -> Bool) -> Bool {
  first.all(id => second.has(id) or rule(id)) and second.all(id => first.has(id) or rule(id))
}

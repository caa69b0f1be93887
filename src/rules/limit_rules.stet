// The rules about how much a person may add in a day, and how much a thread may take.
//
// They spell out their numbers on purpose. The code gets its own from share/house_rules.stet, so a
// slip there breaks a rule, and doesn't loosen both at once.
import server/backend { Tx }
import ../../share/post_ids { thread_of }
import ../company { count_shown_answers }
import ../forum { count_shown, shows_opening }
import ../state { State }

pub fn enforce(before: State, after: State, edit tx: Tx) {
  no_flood = tx.keeps_rule(
    "nobody adds over 200 posts or 50 reports in a day",
    nobody_floods(before, after, tx),
  )
  proved require no_flood

  had_room = tx.keeps_rule(
    "a thread that shows 1,000 posts takes no reply",
    full_threads_take_no_replies(before, after),
  )
  proved require had_room

  answer_had_room = tx.keeps_rule(
    "a thread only takes an answer while it shows its opening post, and fewer than 20",
    answers_need_room(before, after),
  )
  proved require answer_had_room
}

// Each new post or report is counted in its sender's diary, and the counts change in no other way.
fn nobody_floods(before: State, after: State, tx: Tx) -> Bool {
  (was, diary) = (before.diaries.of_actor(tx), after.diaries.of_actor(tx))
  (earlier, today) = (was.added_today(tx.now), diary.added_today(tx.now))
  new_posts = after.forum.posts.size() - before.forum.posts.size()
  new_reports = (diary.reported.size - was.reported.size)
    + (diary.reported_answers.size - was.reported_answers.size)
  today.posts - earlier.posts == new_posts
    and today.reports - earlier.reports == new_reports
    and (new_posts == 0 or today.posts <= 200)
    and (new_reports == 0 or today.reports <= 50)
}

// This is only about new posts, so showing a hidden one again can take a thread past the limit.
fn full_threads_take_no_replies(before: State, after: State) -> Bool {
  after.forum.posts.all_changes(before.forum.posts, (id, old_post, _) => {
    thread = thread_of(id)
    is_new_reply = old_post is none and before.forum.threads.has(thread)
    not is_new_reply
      or (count_shown(before.forum.posts, thread) < 1_000
        and count_shown(after.forum.posts, thread) <= 1_000)
  })
}

// This is only about new answers, so showing a hidden one again can take a thread past the limit.
fn answers_need_room(before: State, after: State) -> Bool {
  after.company.answers.all_changes(before.company.answers, (id, old_answer, _) => {
    thread = thread_of(id)
    old_answer is not none
      or (shows_opening(before.forum.posts, thread)
        and count_shown_answers(before.company.answers, thread) < 20
        and count_shown_answers(after.company.answers, thread) <= 20)
  })
}

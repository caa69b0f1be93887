// Who may see and do what. Queries and mutations get their rows from these functions, and don't
// test the caller themselves.
import calls
import server/backend { Tx, User }
import ../share/house_rules {
  full_thread_message, max_daily_posts, max_daily_reports, max_thread_answers, max_thread_posts,
  second_opinion_time,
}
import ../share/post_ids { AnswerId, opening_of, PostId }
import ../share/targets { noun_for, Target }
import ./company { Answer, Company, count_shown_answers, Office }
import ./diaries { Diaries, Diary }
import ./forum { count_shown, Forum, Post, Posts, shown_in_branch, shows_opening, Thread }
import ./roles { Role }
import ./strikes { Strike }

// All that's known of whoever is calling. Only this file can make one.
pub check Viewer { pub readonly is_moderator: Bool, pub readonly diary: Diary }

pub fn reader(diaries: Diaries, user: User) -> Viewer {
  Viewer { is_moderator: user.role >= Role.moderator.rank, diary: diaries.of_reader(user) }
}

pub fn moderator(diaries: Diaries, user: User) -> Viewer {
  viewer = reader(diaries, user)
  if not viewer.is_moderator { fail calls.forbidden("Only moderators can see that.") }
  viewer
}

pub fn actor(diaries: Diaries, tx: Tx) -> Viewer {
  Viewer { is_moderator: tx.role >= Role.moderator.rank, diary: diaries.of_actor(tx) }
}

fn check_is_moderator(is_moderator: Bool) {
  if not is_moderator { fail calls.forbidden("Only moderators can do that.") }
}

// Every member may read every thread.
pub fn thread(forum: Forum, id: Int) -> Thread {
  forum.threads.get(id) else fail calls.not_found("There's no such thread.")
}

pub fn post(forum: Forum, id: PostId) -> Post {
  forum.posts.get(id) else fail calls.not_found("There's no such post.")
}

pub fn check_takes_reply(forum: Forum, id: Int, reply_to: Int?) {
  _ = thread(forum, id)
  if reply_to is some(number) { _ = post(forum, (id, number)) }
  if count_shown(forum.posts, id) >= max_thread_posts { fail calls.forbidden(full_thread_message) }
}

// The address of whoever is making a change. An account keeps its address for good.
pub fn address(tx: Tx) -> Text? { tx.members.get(tx.user_id)?.name }

// Nobody can change their own role, so this leaves an admin.
pub fn check_may_close(tx: Tx) {
  if tx.role >= Role.admin.rank {
    fail calls.forbidden(
      "An admin can't close their account. Ask another admin to give you another role first."
    )
  }
}

pub fn office(company: Company, user: User) -> Office? { company.offices.get(user.id) }

pub fn office_to_answer_from(company: Company, tx: Tx) -> Office {
  company.offices.get(tx.user_id)
    else fail calls.forbidden("Only someone who holds an office can answer for the company.")
}

pub fn check_takes_answer(forum: Forum, company: Company, id: Int) {
  _ = thread(forum, id)
  check_shows_opening(forum, id)
  if count_shown_answers(company.answers, id) >= max_thread_answers {
    fail calls.forbidden("This thread has {max_thread_answers} answers already.")
  }
}

pub fn answer(company: Company, id: AnswerId) -> Answer {
  company.answers.get(id) else fail calls.not_found("There's no such answer.")
}

pub fn answer_to_moderate(company: Company, tx: Tx, id: AnswerId) -> Answer {
  check_is_moderator(tx.role >= Role.moderator.rank)
  found = answer(company, id)
  if address(tx) == found.address {
    fail calls.forbidden("This is your own answer, so it's for another moderator.")
  }

  found
}

pub fn is_starter(forum: Forum, viewer: Viewer, thread: Int) -> Bool {
  alias = forum.posts.read(opening_of(thread), post => post.alias) else return false
  viewer.diary.wears(thread, alias)
}

pub fn check_is_starter(forum: Forum, viewer: Viewer, id: Int) {
  _ = thread(forum, id)
  if not is_starter(forum, viewer, id) { fail calls.forbidden("You didn't start this thread.") }
}

// Whether the viewer may ask for an answer in this thread, or resolve it.
pub fn check_may_signal(forum: Forum, viewer: Viewer, id: Int) {
  check_is_starter(forum, viewer, id)
  check_shows_opening(forum, id)
}

fn check_shows_opening(forum: Forum, id: Int) {
  if not shows_opening(forum.posts, id) {
    fail calls.forbidden("This thread's opening post is no longer shown.")
  }
}

// Moderators can't read a withdrawn post unless it had come to their notice first.
fn is_on_record(forum: Forum, id: PostId) -> Bool {
  found = forum.posts.get(id) else return false
  not found.is_withdrawn or found.is_hidden or forum.strikes.has(id) or forum.reports.has(id)
}

pub fn post_on_record(forum: Forum, id: PostId) -> Post {
  found = post(forum, id)
  if not is_on_record(forum, id) { fail calls.not_found("That post has been withdrawn.") }
  found
}

// Returns none if the post has no strike, or if the viewer may not know whether it has.
pub fn strike(forum: Forum, viewer: Viewer, id: PostId) -> Strike? {
  claim if not viewer.is_moderator { result == viewer.diary.strike_on(forum, id) }
  claim if viewer.is_moderator {
    result == if forum.posts.row(id) is none { none } else { forum.strikes.row(id) }
  }

  found = try forum.posts.get(id)
  if viewer.is_moderator or viewer.diary.wrote(id, found) { forum.strikes.get(id) } else { none }
}

pub fn check_may_post(forum: Forum, viewer: Viewer, now: Moment) {
  if viewer.diary.standing(forum, now).paused_until is not none {
    fail calls.forbidden(
      "Your posting is paused after three strikes. Your strikes page says when that ends."
    )
  }

  if viewer.diary.added_today(now).posts >= max_daily_posts {
    fail calls.forbidden("You've reached the limit of {max_daily_posts} posts in a day.")
  }
}

pub fn check_may_report(forum: Forum, company: Company, viewer: Viewer, tx: Tx, target: Target) {
  match target {
    :post(id) => _ = post_to(:report, forum, viewer, id)
    :answer(id) => check_may_report_answer(company, tx, id)
  }

  if viewer.diary.has_reported(target) {
    fail calls.invalid("You've already reported this {noun_for(target)}.")
  }

  if viewer.diary.added_today(tx.now).reports >= max_daily_reports {
    fail calls.forbidden("You've reached the limit of {max_daily_reports} reports in a day.")
  }
}

fn check_may_report_answer(company: Company, tx: Tx, id: AnswerId) {
  found = answer(company, id)
  if found.is_hidden { fail calls.invalid("That answer is no longer shown.") }
  if address(tx) == found.address { fail calls.forbidden("That's your own answer.") }
}

pub type Action = agree | report | withdraw | contest | moderate

// Why an action is refused to a post's writer, or to anyone else. It's none if it's allowed.
table refusal(action: Action, is_writer: Bool) -> Str? {
  :agree or :report     | true  => "That's your own post."
  :agree or :report     | false => none
  :withdraw or :contest | true  => none
  :withdraw or :contest | false => "That isn't your post."
  :moderate             | true  => "This is your own post, so it's for another moderator. Only you are told that."
  :moderate             | false => none
}

// A thread's screen asks this of each post that it shows, to offer only what would be allowed.
pub fn may_moderate(forum: Forum, viewer: Viewer, id: PostId) -> Bool {
  found = forum.posts.get(id) else return false
  viewer.is_moderator
    and refusal(:moderate, viewer.diary.wrote(id, found)) is none
    and is_on_record(forum, id)
}

// Returns the post if the viewer may do `action` to it. Otherwise the page shows why they may not.
pub fn post_to(action: Action, forum: Forum, viewer: Viewer, id: PostId) -> Post {
  found = post(forum, id)
  if action is :moderate { check_is_moderator(viewer.is_moderator) }
  if refusal(action, viewer.diary.wrote(id, found)) is some(why) { fail calls.forbidden(why) }

  match action {
    :agree | :report if not found.is_shown() => fail calls.invalid("That post is no longer shown.")
    :moderate => post_on_record(forum, id)
    else => found
  }
}

// The posts that hiding one with its replies would hide. If any is the moderator's own, they may
// hide none, since leaving just theirs standing would show everyone which alias they are.
pub fn branch_to_hide(forum: Forum, viewer: Viewer, top: PostId) -> List<PostId> {
  check_is_moderator(viewer.is_moderator)
  _ = post(forum, top)
  ids = shown_in_branch(forum.posts, top)
  if wrote_any(forum.posts, viewer.diary, ids) {
    fail calls.forbidden(
      "One of these posts is your own, so this is for another moderator. Only you are told that."
    )
  }

  ids
}

fn wrote_any(posts: Posts, diary: Diary, ids: [PostId]) -> Bool {
  ids.any(id => posts.read(id, found => diary.wrote(id, found)) == true)
}

// Whether this moderator has to leave upholding a strike to the others. It goes by the clock, and
// not by who else could decide, since that would show when another moderator is the writer.
pub fn needs_second_opinion(viewer: Viewer, id: PostId, contested: Strike, now: Moment) -> Bool {
  viewer.diary.struck.has(id)
    and contested.contest is some(contest)
    and now < contest.arrives + second_opinion_time
}

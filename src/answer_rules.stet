// The rules about offices, answers and a thread's status, each of which compares the State before a
// change with the State after it. `State.rules` enforces them.
import server/backend { Tx }
import ../share/post_ids { AnswerId, opening_of, thread_of }
import ./company { Answer, count_shown_answers }
import ./forum { shows_opening }
import ./roles { Role }
import ./state { State }
import ./status { status_of }
import ./strike_rules { is_writer, new_marks }

pub fn only_admins_give_offices(before: State, after: State, tx: Tx) -> Bool {
  after.company.offices.all_changes(before.company.offices, (_, _, _) => tx.role >= Role.admin.rank)
}

// This doesn't call `access.address`, so that a mistake there breaks a rule.
fn is_own(tx: Tx, answer: Answer) -> Bool { tx.members.get(tx.user_id)?.name == answer.address }

pub fn answers_are_signed_by_their_writer(before: State, after: State, tx: Tx) -> Bool {
  after.company.answers.all_changes(before.company.answers, (_, old_answer, new_answer) => {
    old_answer is not none
      or (new_answer is some(answer)
        and is_own(tx, answer)
        and before.company.offices.get(tx.user_id) == answer.office)
  })
}

pub fn answers_are_kept(before: State, after: State) -> Bool {
  after.company.answers.all_changes(before.company.answers, (_, old_answer, new_answer) => {
    was = old_answer else return true
    new_answer is some(answer) and answer == Answer { ..was, is_hidden: answer.is_hidden }
  })
}

// This is only about new answers, so showing a hidden one again can take a thread past the limit.
pub fn answers_need_room(before: State, after: State) -> Bool {
  after.company.answers.all_changes(before.company.answers, (id, old_answer, _) => {
    thread = thread_of(id)
    old_answer is not none
      or (shows_opening(before.forum.posts, thread)
        and count_shown_answers(before.company.answers, thread) < 20
        and count_shown_answers(after.company.answers, thread) <= 20)
  })
}

fn may_moderate(db: State, tx: Tx, id: AnswerId) -> Bool {
  tx.role >= Role.moderator.rank
    and db.company.answers.get(id) is some(answer)
    and not is_own(tx, answer)
}

pub fn only_moderators_hide(before: State, after: State, tx: Tx) -> Bool {
  after.company.answers.all_changes(before.company.answers, (id, was, answer) => {
    answer?.is_hidden == (was?.is_hidden else false) or may_moderate(before, tx, id)
  })
}

// A list grows by one, as its answer gets a mark in the caller's diary. Or else it's dismissed,
// which can't be a side effect of hiding the answer.
pub fn reports_count_once_and_stay_open(before: State, after: State, tx: Tx) -> Bool {
  marked = before.diaries.of_actor(tx).reported_answers
  marks = after.diaries.of_actor(tx).reported_answers
  after.company.reports.all_changes(before.company.reports, (id, old_reports, new_reports) => {
    was = old_reports else []
    if new_reports is some(reports) {
      reports.starts_with(was) and reports.size <= was.size + new_marks(marked, marks, id)
    } else {
      may_moderate(before, tx, id)
        and after.company.answers.get(id) == before.company.answers.get(id)
    }
  })
}

// This goes by the later State, since a thread can be started and asked about in one change.
pub fn only_starters_signal(before: State, after: State, tx: Tx) -> Bool {
  after.forum.signals.all_changes(before.forum.signals, (thread, _, signal) => {
    signal?.answers_before == after.company.answers.count_under(thread)
      and is_writer(after, tx, opening_of(thread))
      and shows_opening(after.forum.posts, thread)
  })
}

pub fn only_answered_threads_are_resolved(before: State, after: State) -> Bool {
  after.forum.signals.all_changes(before.forum.signals, (thread, _, signal) => {
    signal?.kind != :resolved or status_of(before.forum, before.company, thread) == :answered
  })
}

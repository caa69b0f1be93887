// A thread's status isn't saved, but is worked out from its answers and its starter's last signal.
import ../share/post_ids { AnswerId, number_of }
import ../share/statuses { Status }
import ./company { Company }
import ./forum { Forum, shows_opening, Signal }
import ./readable { shown_answers }

pub fn status_of(forum: Forum, company: Company, thread: Int) -> Status? {
  claim result == status_at(forum, company, thread)

  status = try latest(forum.signals.get(thread), shown_answers(company.answers, thread))
  if shows_opening(forum.posts, thread) { status } else { none }
}

pub spec fn status_at(forum: Forum, company: Company, thread: Int) -> Status? {
  opaque
  opening = try forum.posts.row((thread, 1))
  if opening.is_withdrawn or opening.is_hidden { return none }

  signal = forum.signals.row(thread)
  has_later_answer = any id: AnswerId {
    id.0 == thread
      and company.answers.row(id)?.is_hidden == false
      and id.1 > (signal?.answers_before else 0)
  }

  if has_later_answer { return :answered }
  last = try signal
  if last.kind is :asked { :awaiting(last.hour) } else { :resolved }
}

pub fn count_awaiting(forum: Forum, company: Company) -> Int {
  how_many_await(forum.signals.all().keys().map(id => status_of(forum, company, id)))
}

fn how_many_await(statuses: [Status?]) -> Int { statuses.count(it => it is some(:awaiting(_))) }

fn latest(last_signal: Signal?, shown: [AnswerId]) -> Status? {
  if shown.any(id => number_of(id) > (last_signal?.answers_before else 0)) { return :answered }
  signal = try last_signal
  if signal.kind is :asked { :awaiting(signal.hour) } else { :resolved }
}

// A thread's status isn't saved, but is worked out from its answers and its starter's last signal.
import ../share/statuses { Status }
import ./company { Company, shown_numbers }
import ./forum { Forum, shows_opening, Signal }

pub fn status_of(forum: Forum, company: Company, thread: Int) -> Status? {
  status = try latest(forum.signals.get(thread), shown_numbers(company.answers, thread))
  if shows_opening(forum.posts, thread) { status } else { none }
}

pub fn count_awaiting(forum: Forum, company: Company) -> Int {
  forum.signals.all().keys().count(id => status_of(forum, company, id) is some(:awaiting(_)))
}

fn latest(last_signal: Signal?, shown_answers: [Int]) -> Status? {
  if shown_answers.any(number => number > (last_signal?.answers_before else 0)) { return :answered }
  signal = try last_signal
  if signal.kind is :asked { :awaiting(signal.hour) } else { :resolved }
}

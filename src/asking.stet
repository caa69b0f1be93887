// What a thread's starter does about its answers. A pause stops none of it, and none of it makes
// the thread active.
import calls
import server/backend { Tx }
import ./access
import ./company { Answers, shown_numbers }
import ./forum { hour_of, Signal, SignalKind }
import ./state { State }
import ./status { status_of }

export mutation ask(edit db: State, edit tx: Tx, thread: Int) {
  access.check_may_signal(db.forum, access.actor(db.diaries, tx), thread)
  if status_of(db.forum, db.company, thread) is some(:awaiting(_)) { return }
  db.forum.signals.put(thread, new_signal(:asked, db.company.answers, thread, tx.now))
}

// `on_screen` has the numbers of the answers that the page showed.
export mutation resolve(edit db: State, edit tx: Tx, thread: Int, on_screen: List<Int>) {
  access.check_may_signal(db.forum, access.actor(db.diaries, tx), thread)
  if status_of(db.forum, db.company, thread) != :answered {
    fail calls.invalid("Only a thread that's answered can be marked as resolved.")
  }

  if not has_all(on_screen, shown_numbers(db.company.answers, thread)) {
    fail calls.invalid("There's an answer that your screen didn't show. Read it first.")
  }

  db.forum.signals.put(thread, new_signal(:resolved, db.company.answers, thread, tx.now))
}

fn has_all(numbers: [Int], wanted: [Int]) -> Bool { wanted.all(number => numbers.has(number)) }

pub fn new_signal(kind: SignalKind, answers: Answers, thread: Int, now: Moment) -> Signal {
  Signal { kind, hour: hour_of(now), answers_before: answers.count_under(thread) }
}

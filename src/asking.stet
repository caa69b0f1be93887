// What a thread's starter does about its answers. A pause stops none of it, and none of it makes
// the thread active.
import calls
import server/backend { Tx }
import ../share/post_ids { AnswerId, has_all, number_of }
import ./access { Viewer }
import ./company { Answers, Company }
import ./diaries { Diary }
import ./forum { Forum, hour_of, Signal, SignalKind }
import ./readable { shown_answers }
import ./state { State }
import ./status { status_of }

export mutation ask(edit db: State, edit tx: Tx, thread: Int) {
  // Its starter can always ask while the opening post is shown, even while they're paused.
  claim succeeds == may_signal(old db, old tx.user_id, thread)
  claim if status_of(old db.forum, old db.company, thread) is some(:awaiting(_)) {
    identical(db, old db)
  }

  claim only_signals_differ(db, old db)

  access.check_may_signal(db.forum, access.actor(db.diaries, tx), thread)
  if status_of(db.forum, db.company, thread) is some(:awaiting(_)) { return }
  db.forum.signals.put(thread, new_signal(:asked, db.company.answers, thread, tx.now))
}

// `on_screen` has the numbers of the answers that the page showed.
export mutation resolve(edit db: State, edit tx: Tx, thread: Int, on_screen: List<Int>) {
  spec has_seen_all = every id: AnswerId {
    if id.0 == thread and (old db).company.answers.row(id)?.is_hidden == false {
      on_screen.has(id.1)
    }
  }

  claim succeeds
    == (may_signal(old db, old tx.user_id, thread)
      and status_of(old db.forum, old db.company, thread) == :answered
      and has_seen_all)
  claim only_signals_differ(db, old db)

  access.check_may_signal(db.forum, access.actor(db.diaries, tx), thread)
  if status_of(db.forum, db.company, thread) != :answered {
    fail calls.invalid("Only a thread that's answered can be marked as resolved.")
  }

  if not has_all(on_screen, shown_answers(db.company.answers, thread)) {
    fail calls.invalid("There's an answer that your screen didn't show. Read it first.")
  }

  db.forum.signals.put(thread, new_signal(:resolved, db.company.answers, thread, tx.now))
}

spec fn only_signals_differ(db: State, before: State) -> Bool {
  identical(db, State { ..before, forum: Forum { ..before.forum, signals: db.forum.signals } })
}

spec fn may_signal(db: State, account: Text, thread: Int) -> Bool {
  opening = db.forum.posts.row((thread, 1)) else return false
  db.forum.threads.row(thread) is not none
    and db.diaries.of(account).aliases.get(thread) == opening.alias
    and not opening.is_withdrawn
    and not opening.is_hidden
}

pub fn new_signal(kind: SignalKind, answers: Answers, thread: Int, now: Moment) -> Signal {
  Signal { kind, hour: hour_of(now), answers_before: answers.count_under(thread) }
}

// This goes in the starter's diary alone, so nobody else can tell. An answer that has come since
// the page was drawn stays unread.
export mutation mark_read(edit db: State, edit tx: Tx, thread: Int, on_screen: List<Int>) {
  claim identical(db, State { ..old db, diaries: db.diaries })

  viewer = access.actor(db.diaries, tx)
  access.check_is_starter(db.forum, viewer, thread)
  var diary = copy viewer.diary
  diary.note_read(those_that_exist(db.company.answers, thread, on_screen))
  db.diaries.save(tx, diary)
}

fn those_that_exist(answers: Answers, thread: Int, numbers: [Int]) -> List<AnswerId> {
  wanted = Set.of(numbers)
  answers.all().under(thread).keys().filter(id => wanted.has(number_of(id)))
}

// Whether the viewer started this thread, and it shows an answer that they haven't had on screen.
pub fn has_unread_answer(forum: Forum, company: Company, viewer: Viewer, thread: Int) -> Bool {
  claim result == has_dot(forum, company, viewer.diary, thread)

  not viewer.diary.has_read(shown_answers(company.answers, thread))
    and access.is_starter(forum, viewer, thread)
}

pub spec fn has_dot(forum: Forum, company: Company, diary: Diary, thread: Int) -> Bool {
  opaque
  opening = forum.posts.row((thread, 1)) else return false
  diary.aliases.get(thread) == opening.alias and any id: AnswerId {
    id.0 == thread
      and company.answers.row(id)?.is_hidden == false
      and not diary.answers_read.has(id)
  }
}

pub fn has_any_unread_answer(forum: Forum, company: Company, viewer: Viewer) -> Bool {
  viewer.diary.aliases.keys().any(thread => has_unread_answer(forum, company, viewer, thread))
}

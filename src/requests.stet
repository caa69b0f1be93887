// Every request that reads or changes the forum, as a value, so that a proof can be about them all.
// requests.tests fails if the server has one that isn't here. The server doesn't call this code.
import calls { CallError, Seen }
import error
import server/backend { Now, Tx, User }
import ../share/house_rules { Ground, Verdict }
import ../share/post_ids { AnswerId, PostId }
import ../share/statuses { StatusKind }
import ../share/topics { Topic }
import ./access
import ./agreeing
import ./answering
import ./asking
import ./desk
import ./diaries
import ./discussion
import ./forum { PostText, Title }
import ./moderation
import ./my_masks
import ./my_notice
import ./my_strikes
import ./nav
import ./posting
import ./reports
import ./shown { ShownStrike }
import ./state { State }
import ./strikes { Note }
import ./threads { Order, Search }

pub type Query =
  | list(topic: Topic?, search: Search, order: Order, page: Int, status: StatusKind?)
  | read(thread: Int)
  | my_masks
  | my_strikes
  | my_pause
  | my_notice
  | nav
  | case(id: PostId)
  | waiting
  | log
  | answer_case(id: AnswerId)
  | waiting_answers

pub type Mutation =
  | start(title: Title, topic: Topic, text: PostText, also_ask: Bool)
  | reply(thread: Int, reply_to: Int?, text: PostText)
  | withdraw(id: PostId)
  | agree(id: PostId, agrees: Bool)
  | report(id: PostId, ground: Ground)
  | dismiss(id: PostId, seen: Seen<List<Ground>>)
  | give_strike(id: PostId, ground: Ground, note: Note, also_hide: Bool)
  | set_hidden(id: PostId, is_hidden: Bool)
  | hide_with_replies(id: PostId, counted: List<Int>)
  | decide(id: PostId, seen: Seen<ShownStrike>, verdict: Verdict, note: Note, also_show: Bool)
  | mark_read(news_count: Size)
  | contest(id: PostId, hold_back: Bool, text: Note)
  | dismiss_notice(total: Size)
  | answer(thread: Int, text: PostText)
  | report_answer(id: AnswerId, ground: Ground)
  | dismiss_for_answer(id: AnswerId, seen: Seen<List<Ground>>)
  | set_answer_hidden(id: AnswerId, is_hidden: Bool)
  | ask(thread: Int)
  | resolve(thread: Int, on_screen: List<Int>)
  | mark_answers_read(thread: Int, on_screen: List<Int>)

// All that a query sends. A refusal could give a secret away too, so it counts as a response.
pub type Response =
  | listing(threads.Listing)
  | discussion(discussion.Discussion)
  | masks(List<my_masks.MyMask>)
  | record(my_strikes.Record)
  | pause(Moment?)
  | notice(my_notice.Notice)
  | summary(nav.Summary)
  | case(desk.Case)
  | cases(List<desk.Case>)
  | log(List<desk.LogRow>)
  | answer_case(desk.AnswerCase)
  | answer_cases(List<desk.AnswerCase>)
  | refused(CallError)
  | failed(error.Error)

pub fn Query.response(self, db: State, reader: User, now: Now) -> Response fails nothing {
  @run(db, reader, now) catch failure {
    match failure {
      CallError(refusal) => :refused(refusal)
      error.Error(problem) => :failed(problem)
    }
  }
}

fn Query.run(self, db: State, reader: User, now: Now) -> Response {
  match self {
    :list(topic, search, order, page, status) =>
      :listing(threads.list(db, topic, search, order, page, status))
    :read(thread) => :discussion(discussion.read(reader, db, thread))
    :my_masks => :masks(my_masks.list(reader, db))
    :my_strikes => :record(my_strikes.record(reader, db, now))
    :my_pause => :pause(my_strikes.paused_until(reader, db, now))
    :my_notice => :notice(my_notice.read(reader, db))
    :nav => :summary(nav.summary(reader, db, now))
    :case(id) => :case(desk.case(reader, db, now, id))
    :waiting => :cases(desk.waiting(reader, db, now))
    :log => :log(desk.log(reader, db, now))
    :answer_case(id) => :answer_case(desk.answer_case(reader, db, id))
    :waiting_answers => :answer_cases(desk.waiting_answers(reader, db))
  }
}

// Two States that differ in a secret, and someone who mustn't be able to tell which they're in.
pub data Worlds { first: State, second: State, caller: Tx }

// Proves that a mutation has the same response in both worlds, and leaves them alike. So it can't
// copy the secret to where a later request would show it.
pub fn Mutation.keeps_alike(
  self,
  worlds: Worlds,
  alike: pure fn(State, State, Tx) -> ProofOnly<Bool>,
) -> ProofOnly<Bool> fails nothing {
  proved require alike(worlds.first, worlds.second, worlds.caller)
  claim result

  match self {
    :start(title, topic, text, ask) =>
      worlds.stay(alike, (db, tx) => posting.start(edit db, edit tx, title, topic, text, ask))
    :reply(thread, to, text) =>
      worlds.stay(alike, (db, tx) => posting.reply(edit db, edit tx, thread, to, text))
    :withdraw(id) => worlds.stay(alike, (db, tx) => posting.withdraw(edit db, edit tx, id))
    :agree(id, agrees) => worlds.stay(alike, (db, tx) => agreeing.set(edit db, edit tx, id, agrees))
    :report(id, ground) =>
      worlds.stay(alike, (db, tx) => reports.send(edit db, edit tx, id, ground))
    :dismiss(id, seen) =>
      worlds.stay(alike, (db, tx) => reports.dismiss(edit db, edit tx, id, seen))
    :give_strike(id, ground, note, hide) => worlds.stay(
      alike,
      (db, tx) => moderation.give_strike(edit db, edit tx, id, ground, note, hide),
    )
    :set_hidden(id, is_hidden) =>
      worlds.stay(alike, (db, tx) => moderation.set_hidden(edit db, edit tx, id, is_hidden))
    :hide_with_replies(id, counted) =>
      worlds.stay(alike, (db, tx) => moderation.hide_with_replies(edit db, edit tx, id, counted))
    :decide(id, seen, verdict, note, show) => worlds.stay(
      alike,
      (db, tx) => moderation.decide(edit db, edit tx, id, seen, verdict, note, show),
    )
    :mark_read(count) =>
      worlds.stay(alike, (db, tx) => my_strikes.mark_read(edit db, edit tx, count))
    :contest(id, hold_back, text) =>
      worlds.stay(alike, (db, tx) => my_strikes.contest(edit db, edit tx, id, hold_back, text))
    :dismiss_notice(total) =>
      worlds.stay(alike, (db, tx) => my_notice.dismiss(edit db, edit tx, total))
    :answer(thread, text) =>
      worlds.stay(alike, (db, tx) => answering.answer(edit db, edit tx, thread, text))
    :report_answer(id, ground) =>
      worlds.stay(alike, (db, tx) => reports.send_for_answer(edit db, edit tx, id, ground))
    :dismiss_for_answer(id, seen) =>
      worlds.stay(alike, (db, tx) => reports.dismiss_for_answer(edit db, edit tx, id, seen))
    :set_answer_hidden(id, is_hidden) =>
      worlds.stay(alike, (db, tx) => moderation.set_answer_hidden(edit db, edit tx, id, is_hidden))
    :ask(thread) => worlds.stay(alike, (db, tx) => asking.ask(edit db, edit tx, thread))
    :resolve(thread, on_screen) =>
      worlds.stay(alike, (db, tx) => asking.resolve(edit db, edit tx, thread, on_screen))
    :mark_answers_read(thread, on_screen) =>
      worlds.stay(alike, (db, tx) => asking.mark_read(edit db, edit tx, thread, on_screen))
  }
}

// This is proved again for each closure, which is far quicker than one proof about them all.
fn Worlds.stay<T: Owned, E: Owned>(
  self,
  alike: pure fn(State, State, Tx) -> ProofOnly<Bool>,
  change: pure fn(edit State, edit Tx) -> T fails E,
) -> ProofOnly<Bool> fails nothing {
  proved require alike(@first, @second, @caller)
  claim result

  // The caller has the same diary and the same strikes in both worlds.
  prove identical(@first.diaries.of_actor(@caller), @second.diaries.of_actor(@caller))
  prove identical(access.actor(@first.diaries, @caller), access.actor(@second.diaries, @caller))
  diary = @first.diaries.of_actor(@caller)
  tallies = (diary.standing(@first.forum, @caller.now), diary.standing(@second.forum, @caller.now))
  proof diaries.own_strikes_agree(diary, @first.forum, @second.forum)
  prove identical(tallies.0, tallies.1)

  // So they get the same response, and make the same edits.
  (one, first) = dry_run(@first, @caller, change)
  (other, second) = dry_run(@second, @caller, change)
  prove identical(one, other)
  prove identical(first.forum.threads, second.forum.threads)
  prove identical(first.forum.posts, second.forum.posts)
  prove identical(first.forum.signals, second.forum.signals)
  prove identical(first.company.answers, second.company.answers)
  prove identical(first.diaries.row_of(@caller.user_id), second.diaries.row_of(@caller.user_id))
  prove if identical(@first.forum, @second.forum) { identical(first.forum, second.forum) }
  are_alike = alike(first, second, @caller)
  proof_only(identical(one, other) and are_alike)
}

type Outcome<T, E> = accepted(T) | refused(E)

fn dry_run<T: Owned, E: Owned>(
  before: State,
  caller: Tx,
  change: pure fn(edit State, edit Tx) -> T fails E,
) -> (Outcome<T, E>, State) {
  var db = copy before, tx = copy caller

  // allow(lost-edit): the State is only compared.
  returned = change(edit db, edit tx) catch refusal { return (:refused(refusal), db) }
  (:accepted(returned), db)
}

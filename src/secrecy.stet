// Proves that nobody's answers depend on another person's diary, which is the only place that says
// whose an alias is. Nothing calls this code.
import server/backend { Now, Tx, User }
import ../share/post_ids { PostId }
import ../share/topics { Topic }
import ./desk
import ./diaries { Diary }
import ./discussion
import ./my_masks
import ./my_strikes
import ./nav
import ./state { State }
import ./threads { Order, Search }

// Every query that reads the forum, with its arguments. Add a case for each new one.
pub type Query =
  | list(topic: Topic?, search: Search, order: Order, page: Int)
  | read(thread: Int)
  | my_masks
  | my_strikes
  | my_pause
  | nav
  | case(id: PostId)
  | waiting
  | log

// Rewriting someone else's diary in any way at all changes nothing that `reader` is sent, whatever
// their role. That covers giving that person other aliases, and so other strikes or a pause.
pub fn another_diary_changes_no_answer(
  db: State,
  reader: User,
  now: Now,
  query: Query,
  other: Tx,
  rewritten: Diary,
) -> ProofOnly<Bool> fails nothing {
  claim result

  if other.user_id == reader.id { return proof_only(true) }
  var changed = copy db

  // allow(lost-edit): the changed State is only compared.
  changed.diaries.save(other, rewritten)

  match query {
    :list(topic, search, order, page) =>
      alike(db, changed, it => threads.list(it, topic, search, order, page))
    :read(thread) => alike(db, changed, it => discussion.read(reader, it, thread))
    :my_masks => alike(db, changed, it => my_masks.list(reader, it))
    :my_strikes => alike(db, changed, it => my_strikes.record(reader, it, now))
    :my_pause => alike(db, changed, it => my_strikes.paused_until(reader, it, now))
    :nav => alike(db, changed, it => nav.summary(reader, it, now))
    :case(id) => alike(db, changed, it => desk.case(reader, it, now, id))
    :waiting => alike(db, changed, it => desk.waiting(reader, it, now))
    :log => alike(db, changed, it => desk.log(reader, it, now))
  }
}

// A refusal could give a secret away too, so those are compared as well.
type Outcome<T, E> = answered(T) | refused(E)

fn alike<T: Owned, E: Owned>(
  first: State,
  second: State,
  ask: pure fn(State) -> T fails E,
) -> ProofOnly<Bool> {
  (one, other) = (outcome(first, ask), outcome(second, ask))
  proof_only(identical(one, other))
}

fn outcome<T: Owned, E: Owned>(db: State, ask: pure fn(State) -> T fails E) -> Outcome<T, E> {
  :answered(ask(db) catch refusal { return :refused(refusal) })
}

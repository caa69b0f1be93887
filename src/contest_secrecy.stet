// Proves that until a held contest arrives, no request but its writer's depends on it. Not even an
// admin can tell what it says, or that there is one.
import server/backend { Now, Tx, User }
import ../share/post_ids { PostId }
import ./access
import ./diaries
import ./requests { Mutation, Query, Worlds }
import ./state { State }
import ./strikes { without_held_contest }

spec fn only_held_contests_differ(first: State, second: State, account: Text, now: Moment) -> Bool {
  identical(first.diaries.row_of(account), second.diaries.row_of(account))
    and identical(first.disablings.of(account), second.disablings.of(account))
    and identical(first.forum.threads, second.forum.threads)
    and identical(first.forum.posts, second.forum.posts)
    and identical(first.forum.reports, second.forum.reports)
    and identical(first.forum.signals, second.forum.signals)
    and identical(first.company, second.company)
    and every id: PostId {
      (one, other) = (first.forum.strikes.row(id), second.forum.strikes.row(id))
      one == other
        or (first.diaries.of(account).is_anothers(first.forum, id)
          and without_held_contest(one, now) == without_held_contest(other, now))
    }
}

pub fn queries_ignore_held_contests(
  first: State,
  second: State,
  reader: User,
  now: Now,
  query: Query,
) -> ProofOnly<Bool> {
  proved require only_held_contests_differ(first, second, reader.id, now)
  claim result

  prove identical(access.reader(first.diaries, reader), access.reader(second.diaries, reader))
  proof diaries.own_strikes_agree(first.diaries.of_reader(reader), first.forum, second.forum)
  queues = (first.forum.awaiting_moderators(now), second.forum.awaiting_moderators(now))
  proof same_members_sorted(queues.0, queues.1, (a, b) => a < b)
  logs = (first.forum.struck_posts(), second.forum.struck_posts())
  proof same_members_sorted(logs.0, logs.1, (a, b) => a < b)

  (one, other) = (query.response(first, reader, now), query.response(second, reader, now))

  // The search is too long unless it takes one query at a time.
  prove if query is :case(_) { identical(one, other) }
  prove if query is :answer_case(_) { identical(one, other) }
  prove if query is :waiting_answers { identical(one, other) }
  prove if query is :nav { identical(one, other) }
  prove if query is :my_pause { identical(one, other) }
  prove if query is :my_strikes { identical(one, other) }
  prove if query is :read(_) { identical(one, other) }
  prove if query is :my_masks { identical(one, other) }
  prove if query is :list(..) { identical(one, other) }
  prove if query is :log { identical(one, other) }
  prove if query is :waiting { identical(one, other) }

  proof_only(identical(one, other))
}

pub fn mutations_ignore_held_contests(worlds: Worlds, mutation: Mutation) -> ProofOnly<Bool> {
  proved require are_alike(worlds.first, worlds.second, worlds.caller)
  claim result

  mutation.keeps_alike(worlds, are_alike)
}

fn are_alike(first: State, second: State, caller: Tx) -> ProofOnly<Bool> {
  proof_only(only_held_contests_differ(first, second, caller.user_id, caller.now))
}

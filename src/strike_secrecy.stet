// Proves that no request of a member's depends on the strikes on other people's posts, or on
// anyone's reports of posts or answers.
import server/backend { Now, Tx, User }
import ../share/post_ids { PostId }
import ./access
import ./diaries
import ./requests { Mutation, Query, Worlds }
import ./roles { Role }
import ./state { State }

spec fn only_others_strikes_differ(first: State, second: State, account: Text) -> Bool {
  diary = first.diaries.of(account)
  identical(first.diaries.row_of(account), second.diaries.row_of(account))
    and identical(first.disablings.of(account), second.disablings.of(account))
    and identical(first.forum.threads, second.forum.threads)
    and identical(first.forum.posts, second.forum.posts)
    and identical(first.forum.signals, second.forum.signals)
    and identical(first.company.offices, second.company.offices)
    and identical(first.company.answers, second.company.answers)
    and every id: PostId {
      diary.is_anothers(first.forum, id)
        or first.forum.strikes.row(id) == second.forum.strikes.row(id)
    }
}

pub fn queries_ignore_others_strikes(
  first: State,
  second: State,
  reader: User,
  now: Now,
  query: Query,
) -> ProofOnly<Bool> {
  proved require reader.role == Role.member.rank
    and only_others_strikes_differ(first, second, reader.id)
  claim result

  prove identical(access.reader(first.diaries, reader), access.reader(second.diaries, reader))
  proof diaries.own_strikes_agree(first.diaries.of_reader(reader), first.forum, second.forum)
  (one, other) = (query.response(first, reader, now), query.response(second, reader, now))

  // The search is too long unless it takes one query at a time.
  prove if query is :case(_) { identical(one, other) }
  prove if query is :waiting { identical(one, other) }
  prove if query is :log { identical(one, other) }
  prove if query is :answer_case(_) { identical(one, other) }
  prove if query is :waiting_answers { identical(one, other) }
  prove if query is :nav { identical(one, other) }
  prove if query is :my_pause { identical(one, other) }
  prove if query is :my_strikes { identical(one, other) }
  prove if query is :read(_) { identical(one, other) }
  prove if query is :my_masks { identical(one, other) }
  prove if query is :list(..) { identical(one, other) }

  proof_only(identical(one, other))
}

pub fn mutations_ignore_others_strikes(worlds: Worlds, mutation: Mutation) -> ProofOnly<Bool> {
  proved require are_alike(worlds.first, worlds.second, worlds.caller)
  claim result

  mutation.keeps_alike(worlds, are_alike)
}

fn are_alike(first: State, second: State, caller: Tx) -> ProofOnly<Bool> {
  proof_only(
    caller.role == Role.member.rank and only_others_strikes_differ(first, second, caller.user_id)
  )
}

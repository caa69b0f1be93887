// Proves that no request depends on another person's diary, which is the only place that says whose
// an alias is. That covers giving the others different aliases, and so different strikes or pauses.
// It also covers who started a thread, and which answers they've read.
// Nor does any depend on another's notice, or on whether they've dismissed it.
import server/backend { Now, Tx, User }
import ./access
import ./requests { Mutation, Query, Worlds }
import ./state { State }

// The two States have the same forum and answers, and only this account is known to have the same
// diary and notice.
spec fn only_others_diaries_differ(first: State, second: State, account: Text) -> Bool {
  identical(first.forum, second.forum)
    and identical(first.company, second.company)
    and identical(first.diaries.row_of(account), second.diaries.row_of(account))
    and identical(first.disablings.of(account), second.disablings.of(account))
}

pub fn queries_ignore_other_diaries(
  first: State,
  second: State,
  reader: User,
  now: Now,
  query: Query,
) -> ProofOnly<Bool> {
  proved require only_others_diaries_differ(first, second, reader.id)
  claim result

  prove identical(access.reader(first.diaries, reader), access.reader(second.diaries, reader))
  (one, other) = (query.response(first, reader, now), query.response(second, reader, now))
  proof_only(identical(one, other))
}

pub fn mutations_ignore_other_diaries(worlds: Worlds, mutation: Mutation) -> ProofOnly<Bool> {
  proved require are_alike(worlds.first, worlds.second, worlds.caller)
  claim result

  mutation.keeps_alike(worlds, are_alike)
}

fn are_alike(first: State, second: State, caller: Tx) -> ProofOnly<Bool> {
  proof_only(only_others_diaries_differ(first, second, caller.user_id))
}

// These two States may differ in all that's in the forum and in every diary, even the reader's.
pub fn notices_ignore_the_forum(
  first: State,
  second: State,
  reader: User,
  now: Now,
) -> ProofOnly<Bool> {
  proved require identical(first.disablings.of(reader.id), second.disablings.of(reader.id))
  claim result

  (one, other) =
    (Query.my_notice.response(first, reader, now), Query.my_notice.response(second, reader, now))
  proof_only(identical(one, other))
}

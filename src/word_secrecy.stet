// Proves that no query depends on words that have been withdrawn or hidden from its reader, or on
// the title that was written with them. That covers searches, excerpts and the order of a list.
// Nor does a member's depend on a hidden answer's words, address, office or hour.
part proofs/word_secrecy

import server/backend { Now, User }
import ../share/post_ids { AnswerId, PostId }
import ./access
import ./asking { has_dot }
import ./company { Answer }
import ./diaries
import ./forum { Post, Thread }
import ./readable { all_answers, all_posts }
import ./requests { Query }
import ./roles { Role }
import ./shown
import ./state { State }
import ./status { status_at }

// A moderator may read a hidden post, or one with a strike or a report. A member may read their
// own, if it has a strike.
spec fn is_withheld(db: State, reader: User, id: PostId) -> Bool {
  post = db.forum.posts.row(id) else return false
  if reader.role >= Role.moderator.rank {
    post.is_withdrawn
      and not post.is_hidden
      and db.forum.strikes.row(id) is none
      and db.forum.reports.row(id) is none
  } else {
    (post.is_withdrawn or post.is_hidden)
      and db.diaries.of(reader.id).strike_on(db.forum, id) is none
  }
}

spec fn redacted_post(db: State, reader: User, id: PostId) -> Post? {
  post = try db.forum.posts.row(id)
  if is_withheld(db, reader, id) { Post { ..post, text: "-" } } else { post }
}

spec fn redacted_thread(db: State, reader: User, id: Int) -> Thread? {
  thread = try db.forum.threads.row(id)
  if is_withheld(db, reader, (id, 1)) { Thread { ..thread, title: "-" } } else { thread }
}

spec fn redacted_answer(db: State, id: AnswerId) -> Answer? {
  answer = try db.company.answers.row(id)
  if not answer.is_hidden { return answer }
  Answer { ..answer, address: "-", office: "-", text: "-", hour: Moment.epoch() }
}

spec fn only_withheld_words_differ(first: State, second: State, reader: User) -> Bool {
  opaque
  same_posts = every id: PostId {
    redacted_post(first, reader, id) == redacted_post(second, reader, id)
  }

  same_threads = every id: Int {
    redacted_thread(first, reader, id) == redacted_thread(second, reader, id)
  }

  same_answers = if reader.role >= Role.moderator.rank {
    identical(first.company.answers, second.company.answers)
  } else {
    every id: AnswerId { redacted_answer(first, id) == redacted_answer(second, id) }
  }

  same_posts
    and same_threads
    and same_answers
    and identical(first.diaries.row_of(reader.id), second.diaries.row_of(reader.id))
    and identical(first.disablings.of(reader.id), second.disablings.of(reader.id))
    and identical(first.forum.strikes, second.forum.strikes)
    and identical(first.forum.reports, second.forum.reports)
    and identical(first.forum.signals, second.forum.signals)
    and identical(first.company.offices, second.company.offices)
    and identical(first.company.reports, second.company.reports)
}

pub fn queries_ignore_withheld_words(
  first: State,
  second: State,
  reader: User,
  now: Now,
  query: Query,
) -> ProofOnly<Bool> {
  proved require only_withheld_words_differ(first, second, reader)
  claim result

  proof same_things_are_readable(first, second, reader)
  prove identical(access.reader(first.diaries, reader), access.reader(second.diaries, reader))
  if query is :list(..) { return lists_agree(first, second, reader, now, query) }
  if query is :waiting | :log { return desks_agree(first, second, reader, now, query) }
  if query is :my_strikes { return records_agree(first, second, reader, now, query) }

  (one, other) = (query.response(first, reader, now), query.response(second, reader, now))

  // The search is too long unless it takes one query at a time.
  prove if query is :case(_) { identical(one, other) }
  prove if query is :answer_case(_) { identical(one, other) }
  prove if query is :waiting_answers { identical(one, other) }
  prove if query is :nav { identical(one, other) }
  prove if query is :my_pause { identical(one, other) }
  prove if query is :read(_) { identical(one, other) }
  prove if query is :my_masks { identical(one, other) }

  proof_only(identical(one, other))
}

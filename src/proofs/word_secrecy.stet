// Why queries can't tell apart two States that differ only in withheld words.
part of word_secrecy

spec fn threads_read_alike(first: State, second: State) -> Bool {
  (one, other) = (first.forum, second.forum)
  same_threads = every id: Int {
    readable.thread_at(one, id) == readable.thread_at(other, id)
      and readable.shows_words(one.posts, id) == readable.shows_words(other.posts, id)
      and (one.threads.row(id) is none) == (other.threads.row(id) is none)
      and status_at(one, first.company, id) == status_at(other, second.company, id)
  }

  same_threads
    and identical(all_posts(one.posts), all_posts(other.posts))
    and identical(all_answers(first.company.answers), all_answers(second.company.answers))
    and identical(one.signals, other.signals)
}

spec fn is_quoted_alike(first: State, second: State, id: PostId) -> Bool {
  first.forum.posts.row(id) == second.forum.posts.row(id)
    and shown.quoted_title(first.forum, id) == shown.quoted_title(second.forum, id)
}

spec fn read_alike(first: State, second: State, reader: User) -> Bool {
  (one, other, diary) = (first.forum, second.forum, first.diaries.of(reader.id))
  same_dots = every id: Int {
    has_dot(one, first.company, diary, id) == has_dot(other, second.company, diary, id)
  }

  same_posts = every id: PostId {
    is_on_record = one.strikes.row(id) is not none or one.reports.row(id) is not none
    is_quoted =
      diary.strike_on(one, id) is not none or (reader.role >= Role.moderator.rank and is_on_record)
    one.posts.row(id)?.alias == other.posts.row(id)?.alias
      and one.posts.row(id)?.is_withdrawn == other.posts.row(id)?.is_withdrawn
      and one.posts.row(id)?.is_hidden == other.posts.row(id)?.is_hidden
      and if is_quoted { is_quoted_alike(first, second, id) }
  }

  threads_read_alike(first, second)
    and same_dots
    and same_posts
    and identical(diary.own_strikes(one), diary.own_strikes(other))
    and identical(first.diaries.row_of(reader.id), second.diaries.row_of(reader.id))
    and identical(first.disablings.of(reader.id), second.disablings.of(reader.id))
    and identical(one.strikes, other.strikes)
    and identical(one.reports, other.reports)
    and identical(first.company.offices, second.company.offices)
    and identical(first.company.reports, second.company.reports)
    and if reader.role >= Role.moderator.rank { identical(first.company, second.company) }
}

proof fn same_things_are_readable(first: State, second: State, reader: User) {
  require only_withheld_words_differ(first, second, reader)
  claim read_alike(first, second, reader)

  diaries.own_strikes_agree(first.diaries.of(reader.id), first.forum, second.forum)
  prove every id: PostId {
    readable.post_at(first.forum.posts, id) == readable.post_at(second.forum.posts, id)
  }

  same_members_sorted(
    all_posts(first.forum.posts),
    all_posts(second.forum.posts),
    (a, b) => a.0 < b.0,
  )
  same_members_sorted(
    all_answers(first.company.answers),
    all_answers(second.company.answers),
    (a, b) => a.0 < b.0,
  )
  prove every id: Int {
    readable.thread_at(first.forum, id) == readable.thread_at(second.forum, id)
  }

  prove every id: AnswerId {
    first.company.answers.row(id)?.is_hidden == second.company.answers.row(id)?.is_hidden
  }

  prove every id: Int {
    status_at(first.forum, first.company, id) == status_at(second.forum, second.company, id)
  }

  diary = first.diaries.of(reader.id)
  prove every id: Int {
    has_dot(first.forum, first.company, diary, id)
      == has_dot(second.forum, second.company, diary, id)
  }
}

// These are given only what their queries read, since the search is too long among the rest.
fn lists_agree(
  first: State,
  second: State,
  reader: User,
  now: Now,
  query: Query,
) -> ProofOnly<Bool> {
  proved require query is :list(..) and threads_read_alike(first, second)
  claim result

  threads = (first.forum.newest_threads_first(), second.forum.newest_threads_first())
  proof same_members_sorted(threads.0, threads.1, (a, b) => a > b)
  counts = (
    status.count_awaiting(first.forum, first.company),
    status.count_awaiting(second.forum, second.company),
  )
  prove counts.0 == counts.1
  (one, other) = (query.response(first, reader, now), query.response(second, reader, now))
  proof_only(identical(one, other))
}

fn records_agree(
  first: State,
  second: State,
  reader: User,
  now: Now,
  query: Query,
) -> ProofOnly<Bool> {
  spec diary = first.diaries.of(reader.id)
  proved require query is :my_strikes
    and identical(first.diaries.row_of(reader.id), second.diaries.row_of(reader.id))
    and identical(diary.own_strikes(first.forum), diary.own_strikes(second.forum))
  proved require every id: PostId {
    if diary.strike_on(first.forum, id) is not none { is_quoted_alike(first, second, id) }
  }

  claim result

  prove identical(access.reader(first.diaries, reader), access.reader(second.diaries, reader))
  own = access.reader(first.diaries, reader).diary
  strikes = (own.strikes(first.forum), own.strikes(second.forum))
  prove identical(strikes.0, strikes.1)
  tallies = (own.standing(first.forum, now), own.standing(second.forum, now))
  prove identical(tallies.0, tallies.1)
  news = (own.news(first.forum), own.news(second.forum))
  prove news.0 == news.1
  prove every (id, _) in strikes.0 { is_quoted_alike(first, second, id) }
  (one, other) = (query.response(first, reader, now), query.response(second, reader, now))
  proof_only(identical(one, other))
}

fn desks_agree(
  first: State,
  second: State,
  reader: User,
  now: Now,
  query: Query,
) -> ProofOnly<Bool> {
  proved require query is :waiting | :log
    and identical(first.diaries.row_of(reader.id), second.diaries.row_of(reader.id))
    and identical(first.forum.strikes, second.forum.strikes)
    and identical(first.forum.reports, second.forum.reports)
  proved require every id: PostId {
    is_on_record =
      first.forum.strikes.row(id) is not none or first.forum.reports.row(id) is not none
    if reader.role >= Role.moderator.rank and is_on_record { is_quoted_alike(first, second, id) }
  }

  claim result

  prove identical(access.reader(first.diaries, reader), access.reader(second.diaries, reader))
  (one, other) = (query.response(first, reader, now), query.response(second, reader, now))
  prove if query is :log { identical(one, other) }
  proof_only(identical(one, other))
}

// Why queries can't tell apart two States that differ only in withheld words.
part of word_secrecy

spec fn read_alike(first: State, second: State, reader: User) -> Bool {
  (one, other, diary) = (first.forum, second.forum, first.diaries.of(reader.id))
  same_threads = every id: Int {
    readable.thread_at(one, id) == readable.thread_at(other, id)
      and readable.shows_words(one.posts, id) == readable.shows_words(other.posts, id)
      and (one.threads.row(id) is none) == (other.threads.row(id) is none)
  }

  same_posts = every id: PostId {
    is_on_record = one.strikes.row(id) is not none or one.reports.row(id) is not none
    is_quoted =
      diary.strike_on(one, id) is not none or (reader.role >= Role.moderator.rank and is_on_record)
    one.posts.row(id)?.alias == other.posts.row(id)?.alias
      and one.posts.row(id)?.is_withdrawn == other.posts.row(id)?.is_withdrawn
      and one.posts.row(id)?.is_hidden == other.posts.row(id)?.is_hidden
      and if is_quoted {
        one.posts.row(id) == other.posts.row(id)
          and shown.quoted_title(one, id) == shown.quoted_title(other, id)
      }
  }

  same_threads
    and same_posts
    and identical(all_posts(one.posts), all_posts(other.posts))
    and identical(diary.own_strikes(one), diary.own_strikes(other))
    and identical(first.diaries.row_of(reader.id), second.diaries.row_of(reader.id))
    and identical(first.lockouts.of(reader.id), second.lockouts.of(reader.id))
    and identical(one.strikes, other.strikes)
    and identical(one.reports, other.reports)
}

proof fn same_things_are_readable(first: State, second: State, reader: User) {
  require only_withheld_words_differ(first, second, reader)
  claim read_alike(first, second, reader)

  diaries.own_strikes_agree(first.diaries.of(reader.id), first.forum, second.forum)
  prove every id: PostId {
    readable.post_at(first.forum.posts, id) == readable.post_at(second.forum.posts, id)
  }

  same_members_sorted(
    all_posts(first.forum.posts),
    all_posts(second.forum.posts),
    (a, b) => a.0 < b.0,
  )
  prove every id: Int {
    readable.thread_at(first.forum, id) == readable.thread_at(second.forum, id)
  }
}

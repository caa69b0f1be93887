// Everything that ties an account to the forum is in that account's diary. The table is private to
// this file, and nothing here takes an account's id. So a request can open its caller's diary, and
// there's no way for any code to ask who is behind an alias.
import server/backend { Tx, User }
import server/store
import ../share/aliases { Alias }
import ../share/house_rules { Verdict }
import ../share/post_ids { AnswerId, PostId, thread_of }
import ../share/targets { Target }
import ./forum { Forum, in_thread, Post }
import ./standing { Standing, StrikeDates }
import ./strikes { Strike }

// A mark is an id in one of these sets, which says that this person has done that to it.
pub data Diary {
  aliases: Map<Int, Alias> = Map(),  // by thread
  agreed: Set<PostId> = Set(),
  reported: Set<PostId> = Set(),
  struck: Set<PostId> = Set(),  // as a moderator
  news_read: Size = 0,          // what `News.count` was when they last looked at their strikes
  latest_day: DayCount = DayCount {},
  reported_answers: Set<AnswerId> = Set(),
  answers_read: Set<AnswerId> = Set(),  // only in the threads that they started
}

// What a person has added to the forum in one day, under all of their aliases.
pub data DayCount { day: Int = 0, posts: Size = 0, reports: Size = 0 }

pub fn Diary.added_today(self, now: Moment) -> DayCount {
  // The rules and the code both call this, so only these claims would notice a mistake in it.
  claim result.day * 86_400_000 <= now.ms() < (result.day + 1) * 86_400_000
  claim if @latest_day.day == result.day {
    result == @latest_day
  } else {
    result.posts == 0 and result.reports == 0
  }

  day = now.ms().floor_div(24h.ms())
  if @latest_day.day == day { @latest_day } else { DayCount { day } }
}

pub fn Diary.note_post(edit self, now: Moment) {
  @latest_day = @added_today(now)
  @latest_day.posts += 1
}

pub fn Diary.wears(self, thread: Int, alias: Alias) -> Bool { @aliases.get(thread) == alias }

pub fn Diary.wrote(self, id: PostId, post: Post) -> Bool {
  // The rules and the code both call this, so only this claim would notice a mistake in it.
  claim result == (@aliases.get(id.0) is some(alias) and alias == post.alias)

  @wears(thread_of(id), post.alias)
}

// Change the marks through these methods, so that the secrecy proofs needn't look inside a Set.
pub fn Diary.note_strike(edit self, id: PostId) { @struck.add(id) }

pub fn Diary.has_reported(self, target: Target) -> Bool {
  match target {
    :post(id) => @reported.has(id)
    :answer(id) => @reported_answers.has(id)
  }
}

pub fn Diary.note_report(edit self, target: Target, now: Moment) {
  match target {
    :post(id) => @reported.add(id)
    :answer(id) => @reported_answers.add(id)
  }

  @latest_day = @added_today(now)
  @latest_day.reports += 1
}

pub fn Diary.note_read(edit self, ids: [AnswerId]) {
  claim identical(self, Diary { ..old self, answers_read: @answers_read })

  for id in ids { @answers_read.add(id) }
}

pub fn Diary.has_read(self, ids: [AnswerId]) -> Bool { ids.all(id => @answers_read.has(id)) }

pub fn Diary.note_agreement(edit self, id: PostId, agrees: Bool) {
  if agrees { @agreed.add(id) } else { @agreed.swap_remove(id) }
}

pub spec fn Diary.is_anothers(self, forum: Forum, id: PostId) -> Bool {
  forum.posts.row(id) is some(post) and @aliases.get(id.0) != post.alias
}

// The strike on a post that this person wrote. It's none for anyone else's.
pub spec fn Diary.strike_on(self, forum: Forum, id: PostId) -> Strike? {
  post = try forum.posts.row(id)
  if @aliases.get(id.0) == post.alias { forum.strikes.row(id) } else { none }
}

// The strikes that this person has been given, under all of their aliases.
pub fn Diary.strikes(self, forum: Forum) -> List<(PostId, Strike)> {
  claim every (id, strike) in result { @strike_on(forum, id) == strike }
  claim every id: PostId {
    if @strike_on(forum, id) is some(strike) { result.has((id, strike)) }
  }

  // Not even their order depends on anyone else's strikes.
  claim identical(result, @by_thread(@own_strikes(forum)))

  @aliases.keys().flat_map(thread => @strikes_in(forum, thread))
}

fn Diary.strikes_in(self, forum: Forum, thread: Int) -> List<(PostId, Strike)> {
  claim identical(result, in_thread(@own_strikes(forum), thread)) by {
    same_members_sorted(result, in_thread(@own_strikes(forum), thread), (a, b) => a.0 < b.0)
  }

  forum.strikes_in(thread)
    .filter(((id, _)) => forum.posts.get(id) is some(post) and @wrote(id, post))
}

pub spec fn Diary.own_strikes(self, forum: Forum) -> List<(PostId, Strike)> {
  opaque

  claim result.strictly_sorted((a, b) => a.0 < b.0)
  claim every (id, strike) in result { @strike_on(forum, id) == strike }
  claim every id: PostId {
    if @strike_on(forum, id) is some(strike) { result.has((id, strike)) }
  }

  forum.strikes.entries().filter(((id, _)) => @strike_on(forum, id) is not none)
}

spec fn Diary.by_thread(self, strikes: [(PostId, Strike)]) -> List<(PostId, Strike)> {
  @aliases.keys().flat_map(thread => in_thread(strikes, thread))
}

pub proof fn own_strikes_agree(diary: Diary, first: Forum, second: Forum) {
  require every id: PostId { diary.strike_on(first, id) == diary.strike_on(second, id) }

  claim identical(diary.own_strikes(first), diary.own_strikes(second))

  // Both lists are in the order of their posts, so it's enough that they have the same members.
  same_members_sorted(diary.own_strikes(first), diary.own_strikes(second), (a, b) => a.0 < b.0)
}

pub fn Diary.standing(self, forum: Forum, now: Moment) -> Standing {
  claim if @has_real_dates(forum) { result.is_right_for(@strike_dates(forum), now) }

  standing.work_out(@strike_dates(forum), now)
}

pub fn Diary.strike_dates(self, forum: Forum) -> List<StrikeDates> {
  claim every dates in result { @dates_on(forum, dates.post) == dates }
  claim every id: PostId {
    if @dates_on(forum, id) is some(dates) { result.has(dates) }
  }

  @strikes(forum)
    .map(((post, strike)) => StrikeDates { post, given: strike.given, lifted: strike.lifted_at() })
}

pub spec fn Diary.dates_on(self, forum: Forum, id: PostId) -> StrikeDates? {
  strike = try @strike_on(forum, id)
  lifted = if strike.ruling?.verdict == :lifted { strike.ruling?.at } else { none }
  StrikeDates { post: id, given: strike.given, lifted }
}

// No strike is dated at the very end of time, where a week can't be added.
pub spec fn Diary.has_real_dates(self, forum: Forum) -> Bool {
  every id: PostId {
    if @dates_on(forum, id) is some(dates) { dates.given < dates.given + 24h * 7 }
  }
}

// `count` goes up whenever one of their strikes is given, gets another reason, or is upheld or
// lifted.
pub data News { count: Int, is_unread: Bool }

pub fn Diary.news(self, forum: Forum) -> News {
  count =
    @strikes(forum).sum(((_, strike)) => strike.reasons.size + news_in(strike.ruling?.verdict))
  News { count, is_unread: count > @news_read }
}

// A lift can follow an upholding, so it counts for more.
table news_in(verdict: Verdict?) -> Int {
  none          => 0
  some(:upheld) => 1
  some(:lifted) => 2
}

pub type Diaries { by_account: store.Table<Text, Diary> = store.Table() }

pub Diaries is store.Tables { may edit }

pub fn Diaries.new() -> Diaries { Diaries {} }

// Only a proof can call these two, so the server still can't open a diary by its account.
pub spec fn Diaries.row_of(self, account: Text) -> Diary? { @by_account.row(account) }

pub spec fn Diaries.of(self, account: Text) -> Diary { @row_of(account) else Diary {} }

// The diary of whoever is calling a query.
pub fn Diaries.of_reader(self, user: User) -> Diary { @by_account.get(user.id) else Diary {} }

// The diary of whoever is making a change.
pub fn Diaries.of_actor(self, tx: Tx) -> Diary { @by_account.get(tx.user_id) else Diary {} }

pub fn Diaries.save(edit self, tx: Tx, take diary: Diary) {
  claim identical(@row_of(tx.user_id), some(diary))

  @by_account.put(tx.user_id, diary)
}

pub fn Diaries.others_are_untouched(self, before: Diaries, tx: Tx) -> Bool {
  @by_account.all_changes(before.by_account, (account, _, _) => account == tx.user_id)
}

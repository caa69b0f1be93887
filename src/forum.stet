// What has been said in the forum. No row here names an account, so nothing that's worked out from
// these tables can give a person away. What ties people to them is in diaries.stet.
part proofs/forum

import server/store
import ../share/aliases { Alias }
import ../share/branches { branch_from, Link }
import ../share/house_rules { Ground }
import ../share/post_ids { number_of, opening_of, PostId, thread_of }
import ../share/topics { Topic }
import ./strikes { Strike, StrikeIndexes, without_held_contest }

// A form shows the message that follows each `where`.
pub type Title = Text
  where not it.is_blank() and it.char_count() <= 140, "Enter a title of up to 140 characters."

pub type PostText = Text
  where not it.is_blank() and it.char_count() <= 5_000,
    "Write something, in up to 5,000 characters."

pub data Thread { title: Title, topic: Topic }

pub Thread is store.Row { removed = ["active_hour"] }

pub data Post {
  alias: Alias,
  text: PostText,
  hour: Moment,
  reply_to: Int? = none,  // the number of an earlier post in its thread
  agreements: Int = 0,
  is_withdrawn: Bool = false,  // by its writer
  is_hidden: Bool = false,     // by a moderator
}

pub fn Post.is_shown(self) -> Bool { not @is_withdrawn and not @is_hidden }

pub data PostIndexes { alias: store.Index<(Int, Int, Int)>, shown_in: store.Index<Int> }

pub PostIndexes is store.Indexes<PostId, Post> {
  fn add_keys(edit self, id: PostId, post: Post) {
    @alias.add(key_of(post.alias))
    if post.is_shown() { @shown_in.add(thread_of(id)) }
  }
}

fn key_of(alias: Alias) -> (Int, Int, Int) { (Int(alias.color), Int(alias.animal), alias.round) }

pub type SignalKind = asked | resolved

// The last thing that a thread's starter said about its answers. Hours can't say which came first,
// so this has how many answers there were at the time, hidden or not.
pub data Signal { kind: SignalKind, hour: Moment, answers_before: Int }

pub type Forum {
  pub threads: store.Table<Int, Thread> = store.Table(),  // numbered from 1
  pub posts: store.Table<PostId, Post, store.InMemory, PostIndexes> = store.Table(),
  pub strikes: store.Table<PostId, Strike, store.InMemory, StrikeIndexes> = store.Table(),
  pub reports: store.Table<PostId, List<Ground>> = store.Table(),  // only those that are open
  pub signals: store.Table<Int, Signal> = store.Table(),           // by thread
}

pub Forum is store.Tables

pub fn Forum.newest_threads_first(self) -> List<Int> {
  claim every id: Int { result.has(id) == (@threads.row(id) is not none) }
  claim result.strictly_sorted((a, b) => a > b)

  @threads.all().reversed().keys()
}

pub fn Forum.strikes_in(self, thread: Int) -> List<(PostId, Strike)> {
  claim every (id, strike) in result { id.0 == thread and @strikes.row(id) == strike }
  claim every id: PostId {
    if id.0 == thread and @strikes.row(id) is some(strike) { result.has((id, strike)) }
  }

  claim identical(result, in_thread(@strikes.entries(), thread))

  rows = @strikes.all().under(thread).to_list()
  prove every (id, strike) in rows { id.0 == thread and @strikes.row(id) == strike }
  prove every row in rows { @strikes.entries().has(row) }
  proof same_members_sorted(rows, in_thread(@strikes.entries(), thread), (a, b) => a.0 < b.0)
  rows
}

pub spec fn in_thread<T: Owned + Copy>(rows: [(PostId, T)], thread: Int) -> List<(PostId, T)> {
  rows.filter(((id, _)) => id.0 == thread)
}

pub fn Forum.reports_of(self, id: PostId) -> List<Ground> { @reports.get(id) else [] }

// These are in the order of their threads. The order in which they came could link two contests.
pub fn Forum.awaiting_moderators(self, now: Moment) -> List<PostId> {
  claim every id: PostId {
    result.has(id) == (@reports.row(id) is not none or @has_open_contest(id, now))
  }

  claim result.strictly_sorted((a, b) => a < b)

  in_order(Set.of(@reports.all().keys() + @open_contests(now)))
}

fn in_order(ids: Set<PostId>) -> List<PostId> {
  claim every id: PostId { result.has(id) == ids.has(id) }
  claim result.strictly_sorted((a, b) => a < b)

  ids.keys().sorted()
}

fn Forum.open_contests(self, now: Moment) -> List<PostId> {
  claim every id: PostId { result.has(id) == @has_open_contest(id, now) }

  @strikes.all_by(it => it.open_contest).through(now).keys()
}

spec fn Forum.has_open_contest(self, id: PostId, now: Moment) -> Bool {
  strike = @strikes.row(id) else return false
  strike.ruling is none and strike.contest is some(contest) and contest.arrives <= now
}

pub fn Forum.strike_as_moderators_see_it(self, id: PostId, now: Moment) -> Strike? {
  claim result == without_held_contest(@strikes.row(id), now)

  @strikes.get(id)?.as_moderators_see_it(now)
}

pub fn Forum.struck_posts(self) -> List<PostId> {
  claim every id: PostId { result.has(id) == (@strikes.row(id) is not none) }
  claim result.strictly_sorted((a, b) => a < b)

  @strikes.all().keys()
}

// A post's exact time could be matched with who was at their desk, so only its hour is kept.
pub fn hour_of(moment: Moment) -> Moment {
  moment - Duration.from_ms(moment.ms().floor_mod(1h.ms()))
}

// Each function below takes just one table, so the secrecy proofs can see that it reads no other.
pub type Posts = store.Table<PostId, Post, store.InMemory, PostIndexes>
pub type Reports = store.Table<PostId, List<Ground>>

pub fn has_alias(posts: Posts, alias: Alias) -> Bool {
  // The rules and the draw both call this, so only this claim would notice a mistake in it.
  claim every id: PostId {
    if posts.row(id)?.alias == alias { result }
  }

  posts.count_by(it => it.alias, key_of(alias)) > 0
}

pub fn count_shown(posts: Posts, thread: Int) -> Int {
  // The rules and the code both call this, so only these claims would notice a mistake in it.
  spec counted = posts.rows_with(it => it.shown_in, thread)
  claim result == min(counted.size(), 1 << 50)  // An index counts no higher.
  claim every id: PostId {
    counted.has(id)
      == (id.0 == thread
        and posts.row(id) is some(post)
        and not post.is_withdrawn
        and not post.is_hidden)
  }

  posts.count_by(it => it.shown_in, thread)
}

pub fn shows_opening(posts: Posts, thread: Int) -> Bool {
  // The rules and the code both call this, so only this claim would notice a mistake in it.
  claim result
    == (posts.row((thread, 1)) is some(post) and not post.is_withdrawn and not post.is_hidden)

  posts.read(opening_of(thread), post => post.is_shown()) else false
}

// Of a post and the replies under it, those that are shown.
pub fn shown_in_branch(posts: Posts, top: PostId) -> List<PostId> {
  claim every id: PostId { result.has(id) == is_shown_in_branch(posts, top, id) }

  ids = posts.all().under(thread_of(top)).keys()
  links = ids.map(id => link_of(posts, id))
  branch = branch_from(number_of(top), links)
  prove links.strictly_sorted((a, b) => a.number < b.number)
  prove every id: PostId { ids.has(id) == (id.0 == top.0 and posts.row(id) is not none) }
  prove every link in links {
    posts.row((top.0, link.number)) is some(post) and post.reply_to == link.reply_to
  }

  prove every id in ids { links.has(link_of(posts, id)) }
  prove every id in ids { branch.has(id.1) == is_in_branch(posts, top, id.1) } by {
    branch_is_found(posts, top, branch, id.1)
  }

  ids.filter(id => branch.has(number_of(id)) and posts.read(id, post => post.is_shown()) == true)
}

pub spec fn is_shown_in_branch(posts: Posts, top: PostId, id: PostId) -> Bool {
  post = posts.row(id) else return false
  id.0 == top.0 and is_in_branch(posts, top, id.1) and not post.is_withdrawn and not post.is_hidden
}

// Whether this post of top's thread is top, or replies to an earlier one that's in its branch.
spec fn is_in_branch(posts: Posts, top: PostId, number: Int) -> Bool {
  decreases max(number - top.1, 0)

  if number <= top.1 { return number == top.1 }
  earlier = posts.row((top.0, number))?.reply_to else return false
  earlier < number and is_in_branch(posts, top, earlier)
}

fn link_of(posts: Posts, id: PostId) -> Link {
  posts.read(id, post => Link { number: number_of(id), reply_to: post.reply_to })
    else panic("it was just listed")
}

pub fn hide_all(edit posts: Posts, ids: [PostId]) {
  claim posts.size() == (old posts).size()
  claim every id: PostId { posts.row(id) == hidden_if(ids.has(id), (old posts).row(id)) }

  for done, id in ids {
    invariant posts.size() == (old posts).size()
    invariant every other: PostId {
      posts.row(other) == hidden_if(ids[..done].has(other), (old posts).row(other))
    }

    _ = posts.update(id, post => { post.is_hidden = true })
  }
}

pub spec fn hidden_if(is_chosen: Bool, post: Post?) -> Post? {
  if is_chosen { Post { ..try post, is_hidden: true } } else { post }
}

pub fn add_post(edit posts: Posts, thread: Int, post: Post) -> PostId {
  claim has_alias(posts, post.alias)

  id = (thread, posts.count_under(thread) + 1)
  posts.insert(id, post)
  id
}

// Returns its id.
pub fn add_thread(edit threads: store.Table<Int, Thread>, thread: Thread) -> Int {
  id = threads.size() + 1
  threads.insert(id, thread)
  id
}

pub fn add_report(edit reports: Reports, id: PostId, ground: Ground) {
  reports.put(id, (reports.get(id) else []) + [ground])
}

// A post is in the moderators' queue for as long as it has a row here.
pub fn close_reports(edit reports: Reports, id: PostId, ground: Ground) {
  others = (reports.get(id) else []).filter(it => it != ground)
  if others.is_empty() { reports.remove(id) } else { reports.put(id, others) }
}

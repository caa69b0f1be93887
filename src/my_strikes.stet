// A writer's own strikes. Nobody else can see them together.
import calls
import server/backend { Now, Tx, User }
import ../share/house_rules { longest_hold, shortest_hold }
import ../share/post_ids { PostId }
import ./access { Viewer }
import ./chance
import ./diaries
import ./forum { Forum }
import ./shown { Quote, ShownStrike }
import ./standing { Standing }
import ./state { State }
import ./strikes { Contest, Note, Strike }

// `held_until` is set while its contest hasn't reached the moderators.
pub data MyStrike { post: Quote, strike: ShownStrike, counts: Bool, held_until: Moment? }

// The newest strike comes first.
pub data Record { paused_until: Moment?, strikes: List<MyStrike>, news_count: Int, has_news: Bool }

export query record(user: User, db: State, now: Now) -> Record {
  record_of(db.forum, access.reader(db.diaries, user), now)
}

export query paused_until(user: User, db: State, now: Now) -> Moment? {
  access.reader(db.diaries, user).diary.standing(db.forum, now).paused_until
}

fn record_of(forum: Forum, viewer: Viewer, now: Moment) -> Record {
  standing = viewer.diary.standing(forum, now)
  strikes = newest_first(viewer.diary.strikes(forum))
    .map(((id, strike)) => my_strike(Quote.on_record(forum, id), strike, standing, now))

  news = viewer.diary.news(forum)
  Record {
    paused_until: standing.paused_until,
    strikes,
    news_count: news.count,
    has_news: news.is_unread,
  }
}

fn my_strike(post: Quote, strike: Strike, standing: Standing, now: Moment) -> MyStrike {
  MyStrike {
    post,
    strike: ShownStrike(strike),
    counts: standing.counted.has(post.id),
    held_until: strike.held_until(now),
  }
}

fn newest_first(strikes: [(PostId, Strike)]) -> List<(PostId, Strike)> {
  claim every row in result { strikes.has(row) }

  strikes.sorted_by(((_, strike)) => strike.given).reversed()
}

// The page passes the count that it showed, so that a strike which has come since stays unread.
export mutation mark_read(edit db: State, edit tx: Tx, news_count: Size) {
  var diary = db.diaries.of_actor(tx)
  if diary.news_read < news_count <= diary.news(db.forum).count {
    diary.news_read = news_count
    db.diaries.save(tx, diary)
  }
}

// A pause doesn't stop this. Contests that arrive together suggest one writer, so each can be held
// back for a random time.
export mutation contest(edit db: State, edit tx: Tx, id: PostId, hold_back: Bool, text: Note) {
  // It's held back just when its writer asks.
  claim if succeeds {
    db.forum.strikes.row(id)?.contest is some(saved)
      and saved.text == text
      and if hold_back {
        old tx.now + 2h <= saved.arrives <= old tx.now + 24h
      } else {
        saved.arrives == old tx.now
      }
  }

  // Its writer can always contest a strike that's new, even while they're paused.
  spec own_strike = (old db).diaries.of(old tx.user_id).strike_on(old db.forum, id)
  claim succeeds == (own_strike is some(it) and it.contest is none and it.ruling is none)

  _ = access.post_to(:contest, db.forum, access.actor(db.diaries, tx), id)
  var strike = db.forum.strikes.get(id) else fail calls.invalid("That post has no strike.")
  if strike.contest is not none { fail calls.invalid("You've already contested this strike.") }
  if strike.ruling is not none { fail calls.invalid("This strike has already been lifted.") }

  delay = if hold_back { random_hold(chance.seed(edit tx)) } else { 0s }
  strike.contest = Contest { text, arrives: tx.now + delay }
  db.forum.strikes.put(id, strike)
}

fn random_hold(seed: Int) -> Duration {
  claim 2h <= result <= 24h

  shortest_hold + Duration.from_ms(seed.floor_mod((longest_hold - shortest_hold).ms()))
}

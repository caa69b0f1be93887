// A writer's own strikes. Nobody else can see them together.
import server/backend { Now, User }
import ./access { Viewer }
import ./forum { Forum }
import ./shown { Quote, ShownStrike }
import ./state { State }

pub data MyStrike { post: Quote, strike: ShownStrike, counts: Bool }

// The newest strike comes first.
pub data Record { paused_until: Moment?, strikes: List<MyStrike> }

export query record(user: User, db: State, now: Now) -> Record {
  record_of(db.forum, access.reader(db.diaries, user), now)
}

export query paused_until(user: User, db: State, now: Now) -> Moment? {
  access.reader(db.diaries, user).diary.standing(db.forum, now).paused_until
}

fn record_of(forum: Forum, viewer: Viewer, now: Moment) -> Record {
  standing = viewer.diary.standing(forum, now)
  newest_first = viewer.diary.strikes(forum).sorted_by(((_, strike)) => strike.given).reversed()
  strikes = newest_first.map(((id, strike)) => MyStrike {
    post: Quote(forum, id),
    strike: ShownStrike(strike),
    counts: standing.counted.has(id),
  })

  Record { paused_until: standing.paused_until, strikes }
}

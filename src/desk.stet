// What moderators read. A moderator's own posts are listed like any other, with no mark, or two
// moderators could find them by comparing screens.
import fields
import server/backend { Now, User }
import ../share/house_rules { Ground }
import ../share/post_ids { PostId }
import ./access { Viewer }
import ./forum { Forum }
import ./shown { Quote, ShownStrike }
import ./state { State }
import ./strikes { Strike }

// A post, and all that moderators know of it.
pub data Case {
  post: Quote,
  reports: List<Ground>,
  strike: ShownStrike?,
  i_struck: Bool,
  needs_second_opinion: Bool,
}

export query case(user: User, db: State, now: Now, id: PostId) -> Case {
  case_of(db.forum, access.moderator(db.diaries, user), id, now)
}

export query waiting(user: User, db: State, now: Now) -> List<Case> {
  waiting_cases(db.forum, access.moderator(db.diaries, user), now)
}

fn waiting_cases(forum: Forum, viewer: Viewer, now: Moment) -> List<Case> {
  forum.awaiting_moderators(now).map(id => case_of(forum, viewer, id, now))
}

fn case_of(forum: Forum, viewer: Viewer, id: PostId, now: Moment) -> Case {
  strike = access.strike(forum, viewer, id)?.as_moderators_see_it(now)
  Case {
    post: Quote(forum, id),
    reports: forum.reports_of(id),
    strike: strike.map(it => ShownStrike(it)),
    i_struck: viewer.diary.struck.has(id),
    needs_second_opinion: strike is some(it) and access.needs_second_opinion(viewer, id, it, now),
  }
}

pub table Stage | label: Str  | tone: Literal {
  given         | "Given"     | "danger"
  contested     | "Contested" | "warning"
  upheld        | "Upheld"    | "danger"
  lifted        | "Lifted"    | "success"
}

pub data LogRow {
  thread: Int,
  number: Int,
  alias: Text,
  title: Text,
  ground: Text,
  stage: Stage,
  given: Moment,
}

pub LogRow is fields.Fields

// Every strike, newest first.
export query log(user: User, db: State, now: Now) -> List<LogRow> {
  _ = access.moderator(db.diaries, user)
  log_rows(db.forum, now)
}

fn log_rows(forum: Forum, now: Moment) -> List<LogRow> {
  rows = forum.strikes.all().to_list().map(((id, strike)) => {
    (thread, number) = id
    post = Quote(forum, id)
    LogRow {
      thread,
      number,
      alias: post.mask.name,
      title: post.title,
      ground: strike.reasons[0].ground.label,
      stage: stage_of(strike.as_moderators_see_it(now)),
      given: strike.given,
    }
  })

  rows.sorted_by(row => row.given).reversed()
}

fn stage_of(strike: Strike) -> Stage {
  match strike.ruling?.verdict {
    some(:lifted) => :lifted
    some(:upheld) => :upheld
    none => if strike.contest is none { :given } else { :contested }
  }
}

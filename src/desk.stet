// What moderators read. A moderator's own posts are listed like any other, with no badge, or two
// moderators could find them by comparing screens.
import fields
import server/backend { Now, User }
import ../share/house_rules { Ground }
import ../share/post_ids { AnswerId, PostId, thread_of }
import ./access { Viewer }
import ./company { Answer, Company }
import ./forum { Forum }
import ./readable { ReadableAnswer }
import ./shown { Quote, ShownStrike }
import ./state { State }
import ./strikes { Strike }

// A post, and all that moderators know of it.
pub data Case {
  post: Quote,
  reports: List<Ground>,
  strike: ShownStrike?,
  i_struck: Bool,
  needs_second_opinion: Bool,
}

export query case(user: User, db: State, now: Now, id: PostId) -> Case {
  viewer = access.moderator(db.diaries, user)
  case_of(
    viewer,
    Quote(db.forum, id),
    db.forum.reports_of(id),
    db.forum.strike_as_moderators_see_it(id, now),
    now,
  )
}

export query waiting(user: User, db: State, now: Now) -> List<Case> {
  waiting_cases(db.forum, access.moderator(db.diaries, user), now)
}

fn waiting_cases(forum: Forum, viewer: Viewer, now: Moment) -> List<Case> {
  forum.awaiting_moderators(now).map(id => {
    strike = forum.strike_as_moderators_see_it(id, now)
    case_of(viewer, Quote.on_record(forum, id), forum.reports_of(id), strike, now)
  })
}

fn case_of(viewer: Viewer, post: Quote, reports: [Ground], strike: Strike?, now: Moment) -> Case {
  id = post.id
  Case {
    post,
    reports,
    strike: strike.map(it => ShownStrike(it)),
    i_struck: viewer.diary.struck.has(id),
    needs_second_opinion: strike is some(it) and access.needs_second_opinion(viewer, id, it, now),
  }
}

// An answer, which moderators can read even if it's hidden.
pub data AnswerCase {
  key id: AnswerId,
  title: Text,
  answer: ReadableAnswer,
  is_hidden: Bool,
  reports: List<Ground>,
}

export query answer_case(user: User, db: State, id: AnswerId) -> AnswerCase {
  _ = access.moderator(db.diaries, user)
  case_of_answer(db.forum, db.company, id, access.answer(db.company, id))
}

export query waiting_answers(user: User, db: State) -> List<AnswerCase> {
  _ = access.moderator(db.diaries, user)
  reported_answers(db.forum, db.company)
}

fn reported_answers(forum: Forum, company: Company) -> List<AnswerCase> {
  company.reports.all().keys().map(id => {
    answer = company.answers.get(id) else panic("a report has its answer")
    case_of_answer(forum, company, id, answer)
  })
}

fn case_of_answer(forum: Forum, company: Company, id: AnswerId, answer: Answer) -> AnswerCase {
  AnswerCase {
    id,
    title: readable.thread(forum, thread_of(id)).title,
    answer: ReadableAnswer(answer),
    is_hidden: answer.is_hidden,
    reports: company.reports_of(id),
  }
}

pub table Stage | label: Str  | tone: Literal {
  given         | "Given"     | "danger"
  contested     | "Contested" | "warning"
  upheld        | "Upheld"    | "danger"
  lifted        | "Lifted"    | "success"
}

pub data LogRow {
  thread: Int,
  number: Int,
  alias: Text,
  title: Text,
  ground: Text,
  stage: Stage,
  given: Moment,
}

pub LogRow is fields.Fields

// Every strike, newest first.
export query log(user: User, db: State, now: Now) -> List<LogRow> {
  _ = access.moderator(db.diaries, user)
  newest_first(log_rows(db.forum, now))
}

fn log_rows(forum: Forum, now: Moment) -> List<LogRow> {
  forum.struck_posts().map(id => {
    strike = forum.strike_as_moderators_see_it(id, now) else panic("it was just listed")
    log_row(Quote.on_record(forum, id), strike)
  })
}

fn log_row(post: Quote, strike: Strike) -> LogRow {
  (thread, number) = post.id
  LogRow {
    thread,
    number,
    alias: post.mask.name,
    title: post.title,
    ground: strike.reasons[0].ground.label,
    stage: stage_of(strike),
    given: strike.given,
  }
}

fn newest_first(rows: [LogRow]) -> List<LogRow> { rows.sorted_by(row => row.given).reversed() }

fn stage_of(strike: Strike) -> Stage {
  match strike.ruling?.verdict {
    some(:lifted) => :lifted
    some(:upheld) => :upheld
    none => if strike.contest is none { :given } else { :contested }
  }
}

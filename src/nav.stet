// What the bar at the top of every screen shows.
import server/backend { Now, User }
import ./access
import ./asking
import ./roles
import ./state { State }

// `waiting` counts the moderators' queue, and is none for anyone else.
pub data Summary { is_admin: Bool, has_strike_news: Bool, has_unread_answer: Bool, waiting: Int? }

export query summary(user: User, db: State, now: Now) -> Summary {
  viewer = access.reader(db.diaries, user)
  Summary {
    is_admin: roles.with_rank(user.role) is :admin,
    has_strike_news: viewer.diary.news(db.forum).is_unread,
    has_unread_answer: asking.has_any_unread_answer(db.forum, db.company, viewer),
    waiting: if viewer.is_moderator {
      db.forum.awaiting_moderators(now).size + db.company.reports.size()
    } else {
      none
    },
  }
}

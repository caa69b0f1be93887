// What moderators read. A moderator's own posts are listed like any other, with no mark, or two
// moderators could find them by comparing screens.
import server/backend { Now, User }
import ../share/post_ids { PostId }
import ./access { Viewer }
import ./forum { Forum }
import ./shown { Quote, ShownStrike }
import ./state { State }

// A post, and all that moderators know of it.
pub data Case { post: Quote, strike: ShownStrike?, i_struck: Bool, needs_second_opinion: Bool }

export query case(user: User, db: State, now: Now, id: PostId) -> Case {
  case_of(db.forum, access.moderator(db.diaries, user), id, now)
}

fn case_of(forum: Forum, viewer: Viewer, id: PostId, now: Moment) -> Case {
  strike = access.strike(forum, viewer, id)?.as_moderators_see_it(now)
  Case {
    post: Quote(forum, id),
    strike: strike.map(it => ShownStrike(it)),
    i_struck: viewer.diary.struck.has(id),
    needs_second_opinion: strike is some(it) and access.needs_second_opinion(viewer, id, it, now),
  }
}

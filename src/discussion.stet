// One thread, as its reader sees it.
import server/backend { User }
import ../share/post_ids { PostId }
import ../share/topics { Topic }
import ./access { Viewer }
import ./forum { Forum, Post }
import ./shown { Mask }
import ./state { State }

pub type Body = words(Text) | withdrawn | hidden

pub data ShownPost {
  key id: PostId,
  mask: Mask,
  body: Body,
  hour: Moment,
  reply_to: Int?,
  agreements: Int,
  is_mine: Bool,
  i_agree: Bool,
  i_reported: Bool,
  has_strike: Bool,
  is_strike_lifted: Bool,
  may_moderate: Bool,
}

pub data Discussion { id: Int, title: Text, topic: Topic, posts: List<ShownPost> }

export query read(user: User, db: State, id: Int) -> Discussion {
  discussion(db.forum, access.reader(db.diaries, user), id)
}

fn discussion(forum: Forum, viewer: Viewer, id: Int) -> Discussion {
  thread = access.thread(forum, id)
  posts = forum.posts_in(id).map(((post_id, post)) => shown_post(forum, viewer, post_id, post))
  Discussion { id, title: access.title(forum, id), topic: thread.topic, posts }
}

fn shown_post(forum: Forum, viewer: Viewer, id: PostId, post: Post) -> ShownPost {
  strike = access.strike(forum, viewer, id)
  ShownPost {
    id,
    mask: Mask(post.alias),
    body: body_of(post),
    hour: post.hour,
    reply_to: post.reply_to,
    agreements: post.agreements,
    is_mine: viewer.diary.wrote(id, post),
    i_agree: viewer.diary.agreed.has(id),
    i_reported: viewer.diary.reported.has(id),
    has_strike: strike is not none,
    is_strike_lifted: strike?.lifted_at() is not none,
    may_moderate: access.may(:moderate, viewer, id, post),
  }
}

fn body_of(post: Post) -> Body {
  if post.is_withdrawn { :withdrawn } else if post.is_hidden { :hidden } else { :words(post.text) }
}

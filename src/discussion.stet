// One thread, as its reader sees it.
import server/backend { User }
import ../share/post_ids { PostId }
import ../share/topics { Topic }
import ./access { Viewer }
import ./forum { Forum, Post }
import ./shown { Mask }
import ./state { State }

pub type Body = words(Text) | withdrawn | hidden

pub data ShownPost {
  key id: PostId,
  mask: Mask,
  body: Body,
  hour: Moment,
  reply_to: Int?,
  agreements: Int,
  is_mine: Bool,
  i_agree: Bool,
  i_reported: Bool,
  has_strike: Bool,
  is_strike_lifted: Bool,
  may_moderate: Bool,
}

pub data Discussion { id: Int, title: Text, topic: Topic, posts: List<ShownPost> }

export query read(user: User, db: State, id: Int) -> Discussion {
  discussion(db.forum, access.reader(db.diaries, user), id)
}

fn discussion(forum: Forum, viewer: Viewer, id: Int) -> Discussion {
  thread = access.thread(forum, id)
  posts = forum.posts_in(id)
    .map(((post_id, post)) => shown_post(viewer, post_id, post, mark_on(forum, viewer, post_id)))
  Discussion { id, title: access.title(forum, id), topic: thread.topic, posts }
}

type Mark = unmarked | struck | lifted

fn mark_on(forum: Forum, viewer: Viewer, id: PostId) -> Mark {
  strike = access.strike(forum, viewer, id) else return :unmarked
  if strike.lifted_at() is none { :struck } else { :lifted }
}

fn shown_post(viewer: Viewer, id: PostId, post: Post, mark: Mark) -> ShownPost {
  ShownPost {
    id,
    mask: Mask(post.alias),
    body: body_of(post),
    hour: post.hour,
    reply_to: post.reply_to,
    agreements: post.agreements,
    is_mine: viewer.diary.wrote(id, post),
    i_agree: viewer.diary.agreed.has(id),
    i_reported: viewer.diary.reported.has(id),
    has_strike: mark is not :unmarked,
    is_strike_lifted: mark is :lifted,
    may_moderate: access.may(:moderate, viewer, id, post),
  }
}

fn body_of(post: Post) -> Body {
  if post.is_withdrawn { :withdrawn } else if post.is_hidden { :hidden } else { :words(post.text) }
}

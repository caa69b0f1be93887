// One thread, as its reader sees it.
import server/backend { User }
import ../share/post_ids { AnswerId, PostId, thread_of }
import ../share/statuses { Status }
import ../share/topics { Topic }
import ./access { Viewer }
import ./asking
import ./company { Company }
import ./forum { Forum }
import ./readable { Body, ReadableAnswer, ReadablePost }
import ./shown { Mask }
import ./state { State }
import ./status { status_of }

// `has_strike` stays true once that strike is lifted, since the post can't be given another.
pub data ShownPost {
  key id: PostId,
  mask: Mask,
  body: Body,
  hour: Moment,
  reply_to: Int?,
  agreements: Int,
  is_mine: Bool,
  i_agree: Bool,
  i_reported: Bool,
  has_strike: Bool,
  is_strike_lifted: Bool,
  may_moderate: Bool,
}

// `signed` is none if it's hidden. Nothing here says whether the reader wrote it, since a
// screenshot would then put their address beside their alias.
pub data ShownAnswer { key id: AnswerId, signed: ReadableAnswer?, i_reported: Bool }

pub data Discussion {
  id: Int,
  title: Text,
  topic: Topic,
  status: Status?,
  posts: List<ShownPost>,
  answers: List<ShownAnswer>,
  has_unread_answer: Bool,
  my_office: Text?,
  is_moderator: Bool,
}

export query read(user: User, db: State, id: Int) -> Discussion {
  viewer = access.reader(db.diaries, user)
  discussion(db.forum, db.company, viewer, access.office(db.company, user), id)
}

fn discussion(
  forum: Forum,
  company: Company,
  viewer: Viewer,
  my_office: Text?,
  id: Int,
) -> Discussion {
  _ = access.thread(forum, id)
  thread = readable.thread(forum, id)
  posts = readable.posts_in(forum.posts, id)
    .map(((post_id, post)) => shown_post(forum, viewer, post_id, post))

  answers = readable.answers_in(company.answers, id).map(((answer_id, signed)) => ShownAnswer {
    id: answer_id,
    signed,
    i_reported: viewer.diary.has_reported(:answer(answer_id)),
  })

  Discussion {
    id,
    title: thread.title,
    topic: thread.topic,
    status: status_of(forum, company, id),
    posts,
    answers,
    has_unread_answer: asking.has_unread_answer(forum, company, viewer, id),
    my_office,
    is_moderator: viewer.is_moderator,
  }
}

fn shown_post(forum: Forum, viewer: Viewer, id: PostId, post: ReadablePost) -> ShownPost {
  strike = access.strike(forum, viewer, id)
  ShownPost {
    id,
    mask: Mask(post.alias),
    body: post.body,
    hour: post.hour,
    reply_to: post.reply_to,
    agreements: post.agreements,
    is_mine: viewer.diary.wears(thread_of(id), post.alias),
    i_agree: viewer.diary.agreed.has(id),
    i_reported: viewer.diary.has_reported(:post(id)),
    has_strike: strike is not none,
    is_strike_lifted: strike?.lifted_at() is not none,
    may_moderate: access.may_moderate(forum, viewer, id),
  }
}

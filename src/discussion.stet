// One thread, as its reader sees it.
import server/backend { User }
import ../share/post_ids { AnswerId, PostId, thread_of }
import ../share/statuses { Status }
import ../share/topics { Topic }
import ./access { Viewer }
import ./asking
import ./company { Company }
import ./forum { Forum }
import ./readable { Body, ReadableAnswer, ReadablePost }
import ./shown { Mask }
import ./state { State }
import ./status { status_of }

pub data ShownPost {
  key id: PostId,
  mask: Mask,
  body: Body,
  hour: Moment,
  reply_to: Int?,
  agreements: Int,
  is_mine: Bool,
  i_agree: Bool,
  i_reported: Bool,
  has_strike: Bool,
  is_strike_lifted: Bool,
  may_moderate: Bool,
}

// `signed` is none if it's hidden. Nothing here says whether the reader wrote it, since a
// screenshot would then put their address beside their alias.
pub data ShownAnswer { key id: AnswerId, signed: ReadableAnswer?, i_reported: Bool }

pub data Discussion {
  id: Int,
  title: Text,
  topic: Topic,
  status: Status?,
  posts: List<ShownPost>,
  answers: List<ShownAnswer>,
  has_unread_answer: Bool,
  my_office: Text?,
  is_moderator: Bool,
}

export query read(user: User, db: State, id: Int) -> Discussion {
  viewer = access.reader(db.diaries, user)
  discussion(db.forum, db.company, viewer, access.office(db.company, user), id)
}

fn discussion(
  forum: Forum,
  company: Company,
  viewer: Viewer,
  my_office: Text?,
  id: Int,
) -> Discussion {
  _ = access.thread(forum, id)
  thread = readable.thread(forum, id)
  posts = readable.posts_in(forum.posts, id).map(((post_id, post)) => {
    may_moderate = access.may_moderate(forum, viewer, post_id)
    shown_post(viewer, post_id, post, mark_on(forum, viewer, post_id), may_moderate)
  })

  answers = readable.answers_in(company.answers, id).map(((answer_id, signed)) => ShownAnswer {
    id: answer_id,
    signed,
    i_reported: viewer.diary.reported_answers.has(answer_id),
  })

  Discussion {
    id,
    title: thread.title,
    topic: thread.topic,
    status: status_of(forum, company, id),
    posts,
    answers,
    has_unread_answer: asking.has_unread_answer(forum, company, viewer, id),
    my_office,
    is_moderator: viewer.is_moderator,
  }
}

type Mark = unmarked | struck | lifted

fn mark_on(forum: Forum, viewer: Viewer, id: PostId) -> Mark {
  strike = access.strike(forum, viewer, id) else return :unmarked
  if strike.lifted_at() is none { :struck } else { :lifted }
}

fn shown_post(
  viewer: Viewer,
  id: PostId,
  post: ReadablePost,
  mark: Mark,
  may_moderate: Bool,
) -> ShownPost {
  ShownPost {
    id,
    mask: Mask(post.alias),
    body: post.body,
    hour: post.hour,
    reply_to: post.reply_to,
    agreements: post.agreements,
    is_mine: viewer.diary.wears(thread_of(id), post.alias),
    i_agree: viewer.diary.agreed.has(id),
    i_reported: viewer.diary.reported.has(id),
    has_strike: mark is not :unmarked,
    is_strike_lifted: mark is :lifted,
    may_moderate,
  }
}

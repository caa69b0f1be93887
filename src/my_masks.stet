// The threads that a person has written in. This is the only place where their aliases are listed
// together.
import server/backend { User }
import ../share/aliases { Alias }
import ../share/post_ids { PostId }
import ../share/statuses { Status }
import ./access { Viewer }
import ./asking
import ./company { Company }
import ./forum { Forum }
import ./readable { ReadablePost, ReadableThread }
import ./shown { Mask }
import ./state { State }
import ./status { status_of }

// `posts_since` counts what others have written after this person's latest post.
pub data MyMask {
  key thread: Int,
  title: Text,
  status: Status?,
  has_unread_answer: Bool,
  mask: Mask,
  my_posts: Int,
  posts_since: Int,
  active_hour: Moment,
}

// The thread that was active last comes first.
export query list(user: User, db: State) -> List<MyMask> {
  masks_of(db.forum, db.company, access.reader(db.diaries, user))
}

fn masks_of(forum: Forum, company: Company, viewer: Viewer) -> List<MyMask> {
  threads = viewer.diary.aliases.keys()
  latest_first(
    threads.map(
      id => my_mask(
        id,
        readable.thread(forum, id),
        readable.posts_in(forum.posts, id),
        viewer.diary.aliases[id],
        status_of(forum, company, id),
        asking.has_unread_answer(forum, company, viewer, id),
        readable.active_hour(forum.posts, company.answers, id),
      )
    )
  )
}

fn latest_first(masks: [MyMask]) -> List<MyMask> {
  masks.sorted_by(mine => mine.active_hour).reversed()
}

fn my_mask(
  id: Int,
  thread: ReadableThread,
  posts: [(PostId, ReadablePost)],
  alias: Alias,
  status: Status?,
  has_unread_answer: Bool,
  active_hour: Moment,
) -> MyMask {
  latest = posts.find_last_where(((_, post)) => post.alias == alias)
    else panic("an alias comes with a post")
  MyMask {
    thread: id,
    title: thread.title,
    status,
    has_unread_answer,
    mask: Mask(alias),
    my_posts: posts.count(((_, post)) => post.alias == alias),
    posts_since: posts[latest + 1..].count(((_, post)) => post.body is :words(_)),
    active_hour,
  }
}

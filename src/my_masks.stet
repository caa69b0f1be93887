// The threads that a person has written in. This is the only place where their aliases are listed
// together.
import server/backend { User }
import ../share/aliases { Alias }
import ../share/statuses { Status }
import ./access { Viewer }
import ./asking
import ./company { Company }
import ./forum { Forum }
import ./overview { Overview }
import ./shown { Mask }
import ./state { State }

// `posts_since` counts what others have written after this person's latest post.
pub data MyMask {
  key thread: Int,
  title: Text,
  status: Status?,
  has_unread_answer: Bool,
  mask: Mask,
  my_posts: Int,
  posts_since: Int,
  active_hour: Moment,
}

// The thread that was active last comes first.
export query list(user: User, db: State) -> List<MyMask> {
  masks_of(db.forum, db.company, access.reader(db.diaries, user))
}

fn masks_of(forum: Forum, company: Company, viewer: Viewer) -> List<MyMask> {
  masks = viewer.diary.aliases.keys().map(id => {
    has_unread_answer = asking.has_unread_answer(forum, company, viewer, id)
    my_mask(Overview(forum, company, id), viewer.diary.aliases[id], has_unread_answer)
  })

  latest_first(masks)
}

fn latest_first(masks: [MyMask]) -> List<MyMask> {
  masks.sorted_by(mine => mine.active_hour).reversed()
}

fn my_mask(overview: Overview, alias: Alias, has_unread_answer: Bool) -> MyMask {
  Overview { id, thread, posts, status, active_hour } = overview
  latest = posts.find_last_where(((_, post)) => post.alias == alias)
    else panic("an alias comes with a post")
  MyMask {
    thread: id,
    title: thread.title,
    status,
    has_unread_answer,
    mask: Mask(alias),
    my_posts: posts.count(((_, post)) => post.alias == alias),
    posts_since: posts[latest + 1..].count(((_, post)) => post.body is :words(_)),
    active_hour,
  }
}

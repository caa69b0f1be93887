// The threads that a person has written in. This is the only place where their aliases are listed
// together.
import server/backend { User }
import ../share/aliases { Alias }
import ./access { Viewer }
import ./forum { Forum }
import ./shown { Mask }
import ./state { State }

// `posts_since` counts what others have written after this person's latest post.
pub data MyMask {
  key thread: Int,
  title: Text,
  mask: Mask,
  my_posts: Int,
  posts_since: Int,
  active_hour: Moment,
}

// The thread that was active last comes first.
export query list(user: User, db: State) -> List<MyMask> {
  masks_of(db.forum, access.reader(db.diaries, user))
}

fn masks_of(forum: Forum, viewer: Viewer) -> List<MyMask> {
  masks = viewer.diary.aliases.map((thread, alias) => my_mask(forum, thread, alias))
  masks.sorted_by(mine => mine.active_hour).reversed()
}

fn my_mask(forum: Forum, thread: Int, alias: Alias) -> MyMask {
  posts = forum.posts_in(thread).map(((_, post)) => post)
  latest =
    posts.find_last_where(post => post.alias == alias) else panic("an alias comes with a post")
  MyMask {
    thread,
    title: access.title(forum, thread),
    mask: Mask(alias),
    my_posts: posts.count(post => post.alias == alias),
    posts_since: posts[latest + 1..].count(post => post.is_shown()),
    active_hour: access.thread(forum, thread).active_hour,
  }
}

// The list of threads. It's the same for every reader, so it has no mark on a reader's own threads
// for a passer-by to see.
import text_search
import ../share/post_ids { opening_of }
import ../share/topics { Topic }
import ./access
import ./forum { aliases_in, Forum, Thread }
import ./shown { Mask }
import ./state { State }

const page_size = 20
const max_masks_shown = 5

pub table Order | label: Str {
  active        | "Active"
  newest        | "Newest"
  agreed        | "Most agreed"
}

pub type Search = Text where it.char_count() <= 100, "Search for up to 100 characters."

// `masks` has the first few of its `voices`, beginning with the one who started it.
pub data Summary {
  key id: Int,
  title: Text,
  topic: Topic,
  excerpt: Text,
  masks: List<Mask>,
  voices: Int,
  replies: Int,
  agreements: Int,
  active_hour: Moment,
}

pub data Listing { threads: List<Summary>, page: Size, page_count: Size }

export query list(db: State, topic: Topic?, search: Search, order: Order, page: Int) -> Listing {
  forum = db.forum
  words = text_search.fold(search).words().list().map(word => Text(word))
  var found = forum.threads.all().reversed().to_list()
  found.retain(
    ((id, thread)) => (topic is none or topic == thread.topic)
      and has_shown_posts(forum, id)
      and mentions(forum, id, words)
  )
  found.sort_by(((id, thread)) => -rank(forum, id, thread, order))

  page_count = max(1, found.size.ceil_div(page_size))
  shown_page = page.clamp(1, page_count)
  start = (shown_page - 1) * page_size
  on_page = found[start..min(start + page_size, found.size)]
  Listing {
    threads: on_page.map(((id, thread)) => summary(forum, id, thread)),
    page: shown_page,
    page_count,
  }
}

// The highest comes first, and the newest of those that tie.
fn rank(forum: Forum, id: Int, thread: Thread, order: Order) -> Int {
  match order {
    :active => thread.active_hour.ms()
    :newest => id
    :agreed => access.post(forum, opening_of(id)).agreements
  }
}

fn has_shown_posts(forum: Forum, id: Int) -> Bool {
  for row in forum.posts.all().under(id) {
    if row.read(post => post.is_shown()) { return true }
  }

  false
}

// Whether each of these folded words is somewhere in what the thread shows.
fn mentions(forum: Forum, id: Int, words: [Text]) -> Bool {
  if words.is_empty() { return true }
  texts =
    forum.posts_in(id).filter(((_, post)) => post.is_shown()).map(((_, post)) => Text(post.text))
  whole = text_search.fold("{access.title(forum, id)} {texts.join(" ")}")
  words.all(word => whole.contains(word))
}

fn summary(forum: Forum, id: Int, thread: Thread) -> Summary {
  aliases = aliases_in(forum.posts, id)
  opening = access.post(forum, opening_of(id))
  Summary {
    id,
    title: access.title(forum, id),
    topic: thread.topic,
    excerpt: if opening.is_shown() { shown.excerpt(opening.text) } else { "" },
    masks: aliases[..min(max_masks_shown, aliases.size)].map(alias => Mask(alias)),
    voices: aliases.size,
    replies: forum.post_count(id) - 1,
    agreements: opening.agreements,
    active_hour: thread.active_hour,
  }
}

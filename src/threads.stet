// The list of threads. It's the same for every reader, so it has no badge on a reader's own
// threads for a passer-by to see.
import text_search
import ../share/post_ids { AnswerId, PostId }
import ../share/statuses { kind_of, Status, StatusKind }
import ../share/topics { Topic }
import ./company { Company }
import ./forum { Forum }
import ./overview { Overview }
import ./readable { ReadableAnswer, ReadablePost, ReadableThread }
import ./shown { Mask }
import ./state { State }
import ./status { count_awaiting, status_of }

const page_size = 20
const max_masks_shown = 5

pub table Order | label: Str {
  active        | "Active"
  newest        | "Newest"
  agreed        | "Most agreed"
}

pub type Search = Text where it.char_count() <= 100, "Search for up to 100 characters."

// `masks` has the first few of its `voices`, beginning with the one who started it.
pub data Summary {
  key id: Int,
  title: Text,
  topic: Topic,
  status: Status?,
  excerpt: Text,
  masks: List<Mask>,
  voices: Int,
  replies: Int,
  agreements: Int,
  active_hour: Moment,
}

// `awaiting` counts the threads in the whole forum that are awaiting an answer.
pub data Listing { threads: List<Summary>, page: Size, page_count: Size, awaiting: Int }

export query list(
  db: State,
  topic: Topic?,
  search: Search,
  order: Order,
  page: Int,
  status: StatusKind? = none,
) -> Listing {
  (forum, company) = (db.forum, db.company)
  filter = Filter { topic, status, words: folded_words(search) }
  ranks =
    forum.newest_threads_first().map(id => (id, rank_if_found(forum, company, id, filter, order)))
  Page { ids, number, count } = page_of(ranks, page)
  Listing {
    threads: ids.map(id => summary(Overview(forum, company, id))),
    page: number,
    page_count: count,
    awaiting: count_awaiting(forum, company),
  }
}

data Filter { topic: Topic?, status: StatusKind?, words: List<Text> }

fn Filter.allows(self, topic: Topic, status: Status?) -> Bool {
  (@topic is none or @topic == topic) and (@status is none or @status == status.map(kind_of))
}

fn folded_words(search: Str) -> List<Text> {
  text_search.fold(search).words().list().map(word => Text(word))
}

fn rank_if_found(forum: Forum, company: Company, id: Int, filter: Filter, order: Order) -> Int? {
  (thread, words) = (readable.thread(forum, id), filter.words)
  is_found = filter.allows(thread.topic, status_of(forum, company, id))
    and readable.has_words_in(forum.posts, id)
    and (words.is_empty()
      or mentions(
        thread,
        readable.posts_in(forum.posts, id),
        readable.answers_in(company.answers, id),
        words,
      ))
  if not is_found { return none }

  // The highest comes first, and the newest of those that tie.
  match order {
    :active => readable.active_hour(forum.posts, company.answers, id).ms()
    :newest => id
    :agreed => thread.agreements
  }
}

// Whether each of these folded words is somewhere in what the thread shows. Its posts are folded
// one at a time, since a long thread's would take too much memory together.
fn mentions(
  thread: ReadableThread,
  posts: [(PostId, ReadablePost)],
  answers: [(AnswerId, ReadableAnswer?)],
  words: [Text],
) -> Bool {
  var missing = missing_from(thread.title, words)
  for (_, post) in posts {
    if post.body is :words(text) { missing = missing_from(text, missing) }
  }

  for (_, answer) in answers {
    if answer is some(signed) { missing = missing_from(signed.text, missing) }
  }

  missing.is_empty()
}

fn missing_from(text: Str, words: [Text]) -> List<Text> {
  folded = text_search.fold(text)
  words.filter(word => not folded.contains(word))
}

data Page { ids: List<Int>, number: Size, count: Size }

// Threads with no rank are left out.
fn page_of(ranks: [(Int, Int?)], wanted: Int) -> Page {
  var found = ranks.filter_map(((id, it)) => (id, try it))
  found.sort_by(((_, it)) => -it)

  count = max(1, found.size.ceil_div(page_size))
  number = wanted.clamp(1, count)
  start = (number - 1) * page_size
  Page { ids: found[start..min(start + page_size, found.size)].map(((id, _)) => id), number, count }
}

fn summary(overview: Overview) -> Summary {
  Overview { id, thread, posts, status, active_hour } = overview
  aliases = readable.aliases_of(posts)
  (_, opening) = posts[0]
  Summary {
    id,
    title: thread.title,
    topic: thread.topic,
    status,
    excerpt: if opening.body is :words(text) { shown.excerpt(text) } else { "" },
    masks: aliases[..min(max_masks_shown, aliases.size)].map(alias => Mask(alias)),
    voices: aliases.size,
    replies: posts.size - 1,
    agreements: thread.agreements,
    active_hour,
  }
}

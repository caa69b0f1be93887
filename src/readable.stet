// Posts, answers and threads as every member may read them. Withdrawn and hidden words are left out
// here, so that code which lists, counts or searches has none to give away.
import ../share/aliases { Alias }
import ../share/post_ids { AnswerId, opening_of, PostId }
import ../share/topics { Topic }
import ./company { Answer, Answers }
import ./forum { Forum, in_thread, Post, Posts }

pub type Body = words(Text) | withdrawn | hidden

pub data ReadablePost { alias: Alias, body: Body, hour: Moment, reply_to: Int?, agreements: Int }

pub fn ReadablePost.new(post: Post) -> ReadablePost {
  ReadablePost {
    alias: post.alias,
    body: if post.is_withdrawn {
      :withdrawn
    } else if post.is_hidden {
      :hidden
    } else {
      :words(post.text)
    },
    hour: post.hour,
    reply_to: post.reply_to,
    agreements: post.agreements,
  }
}

pub fn posts_in(posts: Posts, thread: Int) -> List<(PostId, ReadablePost)> {
  claim identical(result, in_thread(all_posts(posts), thread))

  // The rows are read one at a time, so that withdrawn and hidden words take no room.
  ids = posts.all().under(thread).keys()
  prove every id: PostId {
    ids.has(id) == (id.0 == thread and posts.row(id) is not none)
  }

  found = ids.map(id => (id, ReadablePost(posts.get(id) else panic("it was just listed"))))
  prove every row in found { all_posts(posts).has(row) }
  proof same_members_sorted(found, in_thread(all_posts(posts), thread), (a, b) => a.0 < b.0)
  found
}

pub spec fn all_posts(posts: Posts) -> List<(PostId, ReadablePost)> {
  opaque

  claim result.strictly_sorted((a, b) => a.0 < b.0)
  claim every (id, post) in result { post_at(posts, id) == post }
  claim every id: PostId {
    if post_at(posts, id) is some(post) { result.has((id, post)) }
  }

  posts.entries().map(((id, post)) => (id, ReadablePost(post)))
}

pub spec fn post_at(posts: Posts, id: PostId) -> ReadablePost? { ReadablePost(try posts.row(id)) }

pub fn has_words_in(posts: Posts, thread: Int) -> Bool {
  claim result == shows_words(posts, thread)

  for row in posts.all().under(thread) {
    if row.read(post => post.is_shown()) { return true }
  }

  false
}

pub spec fn shows_words(posts: Posts, thread: Int) -> Bool {
  opaque
  any id: PostId {
    id.0 == thread and posts.row(id) is some(post) and not post.is_withdrawn and not post.is_hidden
  }
}

// In the order that they first wrote.
pub fn aliases_of(posts: [(PostId, ReadablePost)]) -> List<Alias> {
  var aliases = List<Alias>()
  for (_, post) in posts {
    if not aliases.has(post.alias) { aliases.push(post.alias) }
  }

  aliases
}

// `agreements` are those of its opening post.
pub data ReadableThread { title: Text, topic: Topic, agreements: Int }

// The thread has to exist. Its title goes with its opening post, if that's withdrawn or hidden.
pub fn thread(forum: Forum, id: Int) -> ReadableThread {
  claim result == thread_at(forum, id)

  saved = forum.threads.get(id) else panic("there's no such thread")
  opening = forum.posts.read(opening_of(id), post => (post.is_shown(), post.agreements))
  (is_shown, agreements) = opening else panic("a thread has an opening post")
  title = if is_shown { Text(saved.title) } else { "Untitled thread" }
  ReadableThread { title, topic: saved.topic, agreements }
}

pub spec fn thread_at(forum: Forum, id: Int) -> ReadableThread? {
  opaque
  (saved, opening) = (try forum.threads.row(id), try forum.posts.row((id, 1)))
  ReadableThread {
    title: if opening.is_withdrawn or opening.is_hidden { "Untitled thread" } else { saved.title },
    topic: saved.topic,
    agreements: opening.agreements,
  }
}

pub data ReadableAnswer { address: Text, office: Text, text: Text, hour: Moment }

pub fn ReadableAnswer.new(answer: Answer) -> ReadableAnswer {
  ReadableAnswer {
    address: answer.address,
    office: answer.office,
    text: answer.text,
    hour: answer.hour,
  }
}

fn unless_hidden(answer: Answer) -> ReadableAnswer? {
  if answer.is_hidden { none } else { ReadableAnswer(answer) }
}

// The oldest comes first, and a hidden one is none.
pub fn answers_in(answers: Answers, thread: Int) -> List<(AnswerId, ReadableAnswer?)> {
  claim identical(result, in_thread(all_answers(answers), thread))

  ids = answers.all().under(thread).keys()
  prove every id: AnswerId {
    ids.has(id) == (id.0 == thread and answers.row(id) is not none)
  }

  found = ids.map(id => (id, unless_hidden(answers.get(id) else panic("it was just listed"))))
  prove every row in found { all_answers(answers).has(row) }
  proof same_members_sorted(found, in_thread(all_answers(answers), thread), (a, b) => a.0 < b.0)
  found
}

// The answers that a thread shows. This reads only the index, and none of their words.
pub fn shown_answers(answers: Answers, thread: Int) -> List<AnswerId> {
  claim every id: AnswerId {
    result.has(id) == (id.0 == thread and answers.row(id)?.is_hidden == false)
  }

  claim identical(result, shown_ids(all_answers(answers), thread))

  ids = answers.all_with_key(it => it.shown_in, thread).keys()
  proof same_members_sorted(ids, shown_ids(all_answers(answers), thread), (a, b) => a < b)
  ids
}

spec fn shown_ids(answers: [(AnswerId, ReadableAnswer?)], thread: Int) -> List<AnswerId> {
  answers.filter(((id, answer)) => id.0 == thread and answer is not none).map(((id, _)) => id)
}

pub spec fn all_answers(answers: Answers) -> List<(AnswerId, ReadableAnswer?)> {
  opaque

  claim result.strictly_sorted((a, b) => a.0 < b.0)
  claim every (id, answer) in result {
    answers.row(id) is some(saved) and unless_hidden(saved) == answer
  }

  claim every id: AnswerId {
    if answers.row(id) is some(saved) { result.has((id, unless_hidden(saved))) }
  }

  answers.entries().map(((id, answer)) => (id, unless_hidden(answer)))
}

// When a thread was last active: the hour of its latest post, or of the latest answer that it
// shows. It isn't saved, since a saved hour would outlast the hiding of its answer.
pub fn active_hour(posts: Posts, answers: Answers, thread: Int) -> Moment {
  claim result == latest_hour(all_posts(posts), all_answers(answers), thread)

  posted = latest_post_hour(posts, thread) else panic("a thread has an opening post")
  max(posted, latest_answer_hour(answers, thread) else posted)
}

spec fn latest_hour(
  posts: [(PostId, ReadablePost)],
  answers: [(AnswerId, ReadableAnswer?)],
  thread: Int,
) -> Moment? {
  opaque
  (_, post) = try in_thread(posts, thread).last()
  answered = hour_in(answers, shown_ids(answers, thread).last()) else return post.hour
  if answered > post.hour { answered } else { post.hour }
}

fn latest_post_hour(posts: Posts, thread: Int) -> Moment? {
  spec rows = in_thread(all_posts(posts), thread)
  claim result == rows.last()?.1.hour

  prove rows.strictly_sorted((a, b) => a.0 < b.0)
  prove every (id, post) in rows { id.0 == thread and posts.row(id)?.hour == post.hour }
  for row in posts.all().under(thread).reversed() {
    prove every id: PostId {
      if id.0 == thread and posts.row(id) is not none { id <= row.key() }
    }

    prove rows.has((row.key(), ReadablePost(row.value())))
    prove rows.last()?.0 == row.key()
    return row.read(post => post.hour)
  }

  none
}

fn latest_answer_hour(answers: Answers, thread: Int) -> Moment? {
  spec rows = all_answers(answers)
  claim result == hour_in(rows, shown_ids(rows, thread).last())

  answers.read(try shown_answers(answers, thread).last(), answer => answer.hour)
}

spec fn hour_in(answers: [(AnswerId, ReadableAnswer?)], id: AnswerId?) -> Moment? {
  answers.first_where(((it, _)) => it == id)?.1?.hour
}

// Starting a thread, and replying in one.
import server/backend { Tx }
import ../share/aliases { Alias }
import ../share/post_ids { PostId }
import ../share/topics { Topic }
import ./access
import ./alias_draw
import ./chance
import ./forum { Forum, hour_of, Post, PostText, Thread, Title }
import ./state { State }

// Returns the new thread's id.
export mutation start(
  edit db: State,
  edit tx: Tx,
  title: Title,
  topic: Topic,
  text: PostText,
) -> Int {
  access.check_may_post(db.forum, access.actor(db.diaries, tx), tx.now)
  thread = db.forum.threads.size() + 1
  db.forum.threads.insert(thread, Thread { title, topic, active_hour: hour_of(tx.now) })
  _ = add_post(edit db, edit tx, thread, text, none)
  thread
}

export mutation reply(
  edit db: State,
  edit tx: Tx,
  thread: Int,
  reply_to: Int?,
  text: PostText,
) -> PostId {
  access.check_may_post(db.forum, access.actor(db.diaries, tx), tx.now)
  saved = access.thread(db.forum, thread)
  if reply_to is some(number) { _ = access.post(db.forum, (thread, number)) }
  db.forum.threads.put(thread, Thread { ..saved, active_hour: hour_of(tx.now) })
  add_post(edit db, edit tx, thread, text, reply_to)
}

// A pause doesn't stop this, since the post may give its writer away.
export mutation withdraw(edit db: State, edit tx: Tx, id: PostId) {
  post = access.post_to(:withdraw, db.forum, access.actor(db.diaries, tx), id)
  db.forum.posts.put(id, Post { ..post, is_withdrawn: true })
}

fn add_post(edit db: State, edit tx: Tx, thread: Int, text: PostText, reply_to: Int?) -> PostId {
  alias = alias_in(edit db, edit tx, thread)
  id = (thread, db.forum.post_count(thread) + 1)
  db.forum.add_post(id, Post { alias, text, hour: hour_of(tx.now), reply_to })
  id
}

// Returns the caller's alias in a thread, and draws one if they're new to it.
fn alias_in(edit db: State, edit tx: Tx, thread: Int) -> Alias {
  var diary = db.diaries.of_actor(tx)
  if diary.aliases.get(thread) is some(worn) { return worn }

  alias = unused_alias(db.forum, thread, chance.seed(edit tx))
  diary.aliases[thread] = alias
  db.diaries.save(tx, diary)
  alias
}

fn unused_alias(forum: Forum, thread: Int, seed: Int) -> Alias {
  claim not forum.has_alias(result)

  alias_draw.draw(seed, forum.aliases_in(thread), choice => forum.has_alias(choice))
}

// Starting a thread, and replying in one.
import server/backend { Tx }
import ../share/aliases { Alias }
import ../share/post_ids { opening_of, PostId }
import ../share/topics { Topic }
import ./access
import ./alias_draw
import ./asking
import ./chance
import ./diaries { Diary }
import ./forum { hour_of, Post, Posts, PostText, Thread, Title }
import ./readable
import ./state { State }

// Returns the new thread's id.
export mutation start(
  edit db: State,
  edit tx: Tx,
  title: Title,
  topic: Topic,
  text: PostText,
  also_ask: Bool = false,
) -> Int {
  access.check_may_post(db.forum, access.actor(db.diaries, tx), tx.now)
  thread = forum.add_thread(edit db.forum.threads, Thread { title, topic })
  opening = add_post(edit db, edit tx, thread, text, none)
  if opening != opening_of(thread) { panic("a new thread has no posts") }
  if also_ask {
    db.forum.signals.put(thread, asking.new_signal(:asked, db.company.answers, thread, tx.now))
  }

  thread
}

export mutation reply(
  edit db: State,
  edit tx: Tx,
  thread: Int,
  reply_to: Int?,
  text: PostText,
) -> PostId {
  // A refused reply gives no alias, and uses none of the daily limit.
  claim if fails { identical(db, old db) }

  access.check_may_post(db.forum, access.actor(db.diaries, tx), tx.now)
  access.check_takes_reply(db.forum, thread, reply_to)
  add_post(edit db, edit tx, thread, text, reply_to)
}

// A pause doesn't stop this, since the post may give its writer away.
export mutation withdraw(edit db: State, edit tx: Tx, id: PostId) {
  post = access.post_to(:withdraw, db.forum, access.actor(db.diaries, tx), id)
  db.forum.posts.put(id, Post { ..post, is_withdrawn: true })
}

fn add_post(edit db: State, edit tx: Tx, thread: Int, text: PostText, reply_to: Int?) -> PostId {
  // Nobody comes to own another's post by joining its thread.
  spec account = old tx.user_id
  claim every id: PostId {
    if (old db).diaries.of(account).is_anothers(old db.forum, id) {
      db.diaries.of(account).is_anothers(db.forum, id)
    }
  }

  var diary = db.diaries.of_actor(tx)
  alias = alias_in(db.forum.posts, edit diary, thread, chance.seed(edit tx))
  diary.note_post(tx.now)
  db.diaries.save(tx, diary)
  forum.add_post(edit db.forum.posts, thread, Post { alias, text, hour: hour_of(tx.now), reply_to })
}

// Returns the diary's alias in a thread, and draws one if it has none.
fn alias_in(posts: Posts, edit diary: Diary, thread: Int, seed: Int) -> Alias {
  claim every other: Int {
    diary.aliases.get(other)
      == if other == thread { some(result) } else { (old diary).aliases.get(other) }
  }

  claim (old diary).aliases.get(thread) == result
    or every id: PostId { posts.row(id)?.alias != result }

  if diary.aliases.get(thread) is some(worn) { return worn }

  alias = unused_alias(posts, thread, seed)
  diary.aliases[thread] = alias
  alias
}

fn unused_alias(posts: Posts, thread: Int, seed: Int) -> Alias {
  claim not forum.has_alias(posts, result)

  alias_draw.draw(
    seed,
    readable.aliases_of(readable.posts_in(posts, thread)),
    choice => forum.has_alias(posts, choice),
  )
}

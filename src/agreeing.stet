// "Same here" lets someone stand behind a post without writing anything.
import server/backend { Tx }
import ../share/post_ids { PostId }
import ./access
import ./state { State }

export mutation set(edit db: State, edit tx: Tx, id: PostId, agrees: Bool) {
  viewer = access.actor(db.diaries, tx)
  var post = access.post_to(:agree, db.forum, viewer, id)
  var diary = copy viewer.diary
  if diary.agreed.has(id) == agrees { return }

  diary.note_agreement(id, agrees)
  post.agreements += if agrees { 1 } else { -1 }
  db.forum.posts.put(id, post)
  db.diaries.save(tx, diary)
}

// What moderators do. None of it looks up who wrote a post, so no answer can depend on that.
import calls
import server/backend { Tx }
import ../share/house_rules { Ground }
import ../share/post_ids { PostId }
import ./access
import ./state { State }
import ./strikes { Note, Reason, Strike }

export mutation give_strike(edit db: State, edit tx: Tx, id: PostId, ground: Ground, note: Note) {
  viewer = access.actor(db.diaries, tx)
  _ = access.post_to(:moderate, db.forum, viewer, id)
  if viewer.diary.struck.has(id) {
    fail calls.invalid("You've already given this post a strike.")
  }

  reason = Reason { ground, note }
  if db.forum.strikes.get(id) is some(earlier) {
    db.forum.strikes.put(id, Strike { ..earlier, reasons: earlier.reasons + [reason] })
  } else {
    db.forum.strikes.insert(id, Strike { given: tx.now, reasons: [reason] })
  }

  var diary = copy viewer.diary
  diary.struck.add(id)
  db.diaries.save(tx, diary)
}

// What the rules ask about whoever is making a change. These don't use access.stet, so that a
// mistake there breaks a rule.
import server/backend { Tx }
import ../../share/post_ids { AnswerId, PostId }
import ../company { Answer }
import ../roles { Role }
import ../state { State }

pub fn is_writer(db: State, tx: Tx, id: PostId) -> Bool {
  db.forum.posts.get(id) is some(post) and db.diaries.of_actor(tx).wrote(id, post)
}

pub fn may_moderate(db: State, tx: Tx, id: PostId) -> Bool {
  tx.role >= Role.moderator.rank and db.forum.posts.has(id) and not is_writer(db, tx, id)
}

pub fn is_own_answer(tx: Tx, answer: Answer) -> Bool {
  tx.members.get(tx.user_id)?.name == answer.address
}

pub fn may_moderate_answer(db: State, tx: Tx, id: AnswerId) -> Bool {
  tx.role >= Role.moderator.rank
    and db.company.answers.get(id) is some(answer)
    and not is_own_answer(tx, answer)
}

// It's 1 if this mark has just come into their diary.
pub fn new_marks(before: Set<PostId>, after: Set<PostId>, id: PostId) -> Int {
  if after.has(id) and not before.has(id) { 1 } else { 0 }
}

// What moderators do. None of it looks up who wrote a post, so no response can depend on that.
import calls { Seen }
import server/backend { Tx }
import ../share/house_rules { Ground, Verdict }
import ../share/post_ids { AnswerId, has_all, PostId }
import ./access { Viewer }
import ./company { Answer }
import ./diaries { Diary }
import ./forum { close_reports, Forum, hidden_if, hide_all, is_shown_in_branch, Post }
import ./roles { Role }
import ./shown { ShownStrike }
import ./state { State }
import ./strikes { Note, Reason, Ruling, Strike }

export mutation give_strike(
  edit db: State,
  edit tx: Tx,
  id: PostId,
  ground: Ground,
  note: Note,
  also_hide: Bool = false,
) {
  // A writer can only avoid a strike by withdrawing their post before it's reported or hidden.
  claim if old tx.role >= Role.moderator.rank
      and may_earn_strike(old db.forum, (old db).diaries.of(old tx.user_id), id) {
    succeeds and db.forum.strikes.row(id) is not none
  }

  claim if succeeds { not db.forum.reports_of(id).has(ground) }

  viewer = access.actor(db.diaries, tx)
  post = access.post_to(:moderate, db.forum, viewer, id)
  if viewer.diary.struck.has(id) {
    fail calls.invalid("You've already given this post a strike.")
  }

  add_reason(edit db.forum, id, Reason { ground, note }, tx.now)
  if also_hide { db.forum.posts.put(id, Post { ..post, is_hidden: true }) }
  close_reports(edit db.forum.reports, id, ground)
  var diary = copy viewer.diary
  diary.note_strike(id)
  db.diaries.save(tx, diary)
}

spec fn may_earn_strike(forum: Forum, moderator: Diary, id: PostId) -> Bool {
  post = forum.posts.row(id) else return false
  is_first = forum.strikes.row(id) is none and not moderator.struck.has(id)
  was_noticed = post.is_hidden or forum.reports.row(id) is not none
  moderator.is_anothers(forum, id) and is_first and (was_noticed or not post.is_withdrawn)
}

fn add_reason(edit forum: Forum, id: PostId, reason: Reason, now: Moment) {
  if forum.strikes.get(id) is some(earlier) {
    if earlier.ruling is some(ruling) { fail already_decided(ruling) }
    forum.strikes.put(id, Strike { ..earlier, reasons: earlier.reasons + [reason] })
  } else {
    forum.strikes.insert(id, Strike { given: now, reasons: [reason] })
  }
}

export mutation set_hidden(edit db: State, edit tx: Tx, id: PostId, is_hidden: Bool) {
  post = access.post_to(:moderate, db.forum, access.actor(db.diaries, tx), id)
  db.forum.posts.put(id, Post { ..post, is_hidden })
}

// `counted` has the numbers of the posts that the moderator was asked about. Their total wouldn't
// do, since it stays the same if one is withdrawn and another is added.
export mutation hide_with_replies(edit db: State, edit tx: Tx, id: PostId, counted: List<Int>) {
  spec before = old db.forum
  spec diary = (old db).diaries.of(old tx.user_id)
  spec may_hide_all = every other: PostId {
    if is_shown_in_branch(before.posts, id, other) {
      counted.has(other.1) and diary.is_anothers(before, other)
    }
  }

  claim succeeds
    == (old tx.role >= Role.moderator.rank and before.posts.row(id) is not none and may_hide_all)
  claim if fails { identical(db, old db) }
  claim every other: PostId {
    is_chosen = succeeds and is_shown_in_branch(before.posts, id, other)
    db.forum.posts.row(other) == hidden_if(is_chosen, before.posts.row(other))
  }

  // It gives no strike, and leaves reports, contests, answers and diaries alone.
  claim identical(db, State { ..old db, forum: Forum { ..before, posts: db.forum.posts } })

  // Whatever counts as under a post, nothing that the moderator wasn't asked about is touched.
  claim every other: PostId {
    (other.0 == id.0 and other.1 >= id.1 and counted.has(other.1))
      or db.forum.posts.row(other) == before.posts.row(other)
  }

  // Nor is one alias left standing, which would show that it's the moderator's.
  claim if succeeds {
    every other: PostId { not is_shown_in_branch(db.forum.posts, id, other) }
  }

  ids = access.branch_to_hide(db.forum, access.actor(db.diaries, tx), id)
  if not has_all(counted, ids) {
    fail calls.invalid(
      "There's a post that your screen didn't count, so nothing was hidden. Try again."
    )
  }

  hide_all(edit db.forum.posts, ids)
}

export mutation set_answer_hidden(edit db: State, edit tx: Tx, id: AnswerId, is_hidden: Bool) {
  answer = access.answer_to_moderate(db.company, tx, id)
  db.company.answers.put(id, Answer { ..answer, is_hidden })
}

// A strike can be lifted at any time, even with no contest or after one has failed.
export mutation decide(
  edit db: State,
  edit tx: Tx,
  id: PostId,
  seen: Seen<ShownStrike>,
  verdict: Verdict,
  note: Note,
  also_show: Bool = false,
) {
  claim if not also_show { identical(db.forum.posts, old db.forum.posts) }

  viewer = access.actor(db.diaries, tx)
  post = access.post_to(:moderate, db.forum, viewer, id)
  saved = db.forum.strikes.get(id) else fail calls.invalid("That post has no strike.")
  if saved.ruling is some(ruling) and (ruling.verdict is :lifted or verdict is :upheld) {
    fail already_decided(ruling)
  }

  strike = saved.as_moderators_see_it(tx.now)
  seen.check_unchanged(ShownStrike(strike))
  if verdict is :upheld { check_may_uphold(viewer, id, strike, tx.now) }
  db.forum.strikes.put(id, Strike { ..saved, ruling: Ruling { verdict, note, at: tx.now } })
  if also_show { db.forum.posts.put(id, Post { ..post, is_hidden: false }) }
}

fn check_may_uphold(viewer: Viewer, id: PostId, strike: Strike, now: Moment) {
  if strike.contest is none { fail calls.invalid("This strike hasn't been contested.") }
  if access.needs_second_opinion(viewer, id, strike, now) {
    fail calls.forbidden(
      "You gave this strike, so the other moderators have two days to decide it first."
    )
  }
}

fn already_decided(ruling: Ruling) -> calls.CallError {
  calls.invalid("This post's strike has already been {ruling.verdict.name}.")
}

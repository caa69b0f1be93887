// The rules about strikes, each of which compares the State before a change with the State after
// it. `State.rules` enforces them.
import server/backend { Tx }
import ../share/house_rules { Ground }
import ../share/post_ids { PostId }
import ./roles { Role }
import ./state { State }

pub fn is_writer(db: State, tx: Tx, id: PostId) -> Bool {
  db.forum.posts.get(id) is some(post) and db.diaries.of_actor(tx).wrote(id, post)
}

pub fn may_moderate(db: State, tx: Tx, id: PostId) -> Bool {
  tx.role >= Role.moderator.rank and db.forum.posts.has(id) and not is_writer(db, tx, id)
}

pub fn only_moderators_judge(before: State, after: State, tx: Tx) -> Bool {
  after.forum.strikes.all_changes(before.forum.strikes, (id, was, strike) => {
    (strike?.reasons == was?.reasons and strike?.ruling == was?.ruling)
      or may_moderate(before, tx, id)
  })
}

// A later moderator's reason goes after the others.
pub fn reasons_are_kept(before: State, after: State) -> Bool {
  after.forum.strikes.all_changes(before.forum.strikes, (_, old_strike, new_strike) => {
    was = old_strike else return true
    new_strike is some(strike) and strike.reasons.starts_with(was.reasons)
  })
}

// A lift's date goes into the tally, so an earlier one could undo a pause that has been served.
pub fn rulings_are_kept(before: State, after: State, tx: Tx) -> Bool {
  after.forum.strikes.all_changes(before.forum.strikes, (_, was, strike) => {
    if strike?.ruling == was?.ruling { return true }
    ruling = strike?.ruling else return false
    ruling.at == tx.now and (was?.ruling is none or ruling.verdict is :lifted)
  })
}

pub fn only_writers_contest(before: State, after: State, tx: Tx) -> Bool {
  after.forum.strikes.all_changes(before.forum.strikes, (id, was, strike) => {
    strike?.contest == was?.contest or (was?.contest is none and is_writer(before, tx, id))
  })
}

pub fn lifted_strikes_stay_lifted(before: State, after: State) -> Bool {
  after.forum.strikes.all_old_rows(before.forum.strikes, was => was.ruling?.verdict != :lifted)
}

// A post has room for just one strike. It would still count again if it were given a later date.
pub fn strikes_keep_their_date(before: State, after: State, tx: Tx) -> Bool {
  after.forum.strikes.all_changes(before.forum.strikes, (_, old_strike, new_strike) => {
    new_strike is some(strike) and strike.given == (old_strike?.given else tx.now)
  })
}

pub fn the_paused_do_not_post(before: State, after: State, tx: Tx) -> Bool {
  adds_no_post =
    after.forum.posts.all_changes(before.forum.posts, (_, old_post, _) => old_post is not none)
  adds_no_post or before.diaries.of_actor(tx).standing(before.forum, tx.now).paused_until is none
}

pub fn only_moderators_clear_reports(before: State, after: State, tx: Tx) -> Bool {
  after.forum.reports.all_changes(before.forum.reports, (id, old_reports, new_reports) => {
    (was, reports) = (old_reports else [], new_reports else [])
    (reports.size > was.size and reports.starts_with(was)) or may_moderate(before, tx, id)
  })
}

pub fn reports_stay_open(before: State, after: State) -> Bool {
  after.forum.reports.all_changes(before.forum.reports, (id, old_reports, new_reports) => {
    if new_reports is none and is_dismissal(before, after) { return true }
    (was, reports) = (old_reports else [], new_reports else [])
    Ground.all.all(ground => {
      reports.count(it => it == ground) >= was.count(it => it == ground)
        or reasons_naming(after, id, ground) > reasons_naming(before, id, ground)
    })
  })
}

// A dismissal changes no post or strike, so reports can't go as a side effect of anything that
// does.
fn is_dismissal(before: State, after: State) -> Bool {
  after.forum.posts.all_changes(before.forum.posts, (_, _, _) => false)
    and after.forum.strikes.all_changes(before.forum.strikes, (_, _, _) => false)
}

fn reasons_naming(db: State, id: PostId, ground: Ground) -> Int {
  strike = db.forum.strikes.get(id) else return 0
  strike.reasons.count(reason => reason.ground == ground)
}

// A list grows by one at most, and only as its post gets a mark in the caller's diary.
pub fn reports_and_reasons_count_once(before: State, after: State, tx: Tx) -> Bool {
  (old_diary, diary) = (before.diaries.of_actor(tx), after.diaries.of_actor(tx))
  one_report = after.forum.reports.all_changes(before.forum.reports, (id, was, reports) => {
    (reports?.size else 0) <= (was?.size else 0) + new_marks(old_diary.reported, diary.reported, id)
  })

  one_report and after.forum.strikes.all_changes(before.forum.strikes, (id, was, strike) => {
    (strike?.reasons.size else 0)
      <= (was?.reasons.size else 0) + new_marks(old_diary.struck, diary.struck, id)
  })
}

pub fn new_marks(before: Set<PostId>, after: Set<PostId>, id: PostId) -> Int {
  if after.has(id) and not before.has(id) { 1 } else { 0 }
}

// Whoever gave the strike has to leave two days for a second opinion.
pub fn upholding_waits_for_the_contest(before: State, after: State, tx: Tx) -> Bool {
  after.forum.strikes.all_changes(before.forum.strikes, (id, was, strike) => {
    if strike?.ruling == was?.ruling or strike?.ruling?.verdict != :upheld { return true }
    wait = if before.diaries.of_actor(tx).struck.has(id) { 48h } else { 0s }
    was?.contest is some(contest) and contest.arrives + wait <= tx.now
  })
}

// The rules about strikes, contests, rulings and the pause.
import server/backend { Tx }
import ../state { State }
import ./caller { is_writer, may_moderate }

pub fn enforce(before: State, after: State, edit tx: Tx) {
  judged_fairly = tx.keeps_rule(
    "only a moderator who didn't write a post judges it",
    only_moderators_judge(before, after, tx),
  )
  proved require judged_fairly

  counted_once = tx.keeps_rule(
    "a post's strike is only counted once",
    strikes_keep_their_date(before, after, tx),
  )
  proved require counted_once

  pause_holds =
    tx.keeps_rule("nobody posts while they're paused", the_paused_do_not_post(before, after, tx))
  proved require pause_holds

  contested_once = tx.keeps_rule(
    "only its writer contests a strike, and only once",
    only_writers_contest(before, after, tx),
  )
  proved require contested_once

  stays_lifted =
    tx.keeps_rule("a lifted strike stays lifted", lifted_strikes_stay_lifted(before, after))
  proved require stays_lifted

  reasons_stand =
    tx.keeps_rule("nobody rewrites or drops a strike's reason", reasons_are_kept(before, after))
  proved require reasons_stand

  rulings_stand = tx.keeps_rule(
    "a ruling has its true date, and only a lift replaces it",
    rulings_are_kept(before, after, tx),
  )
  proved require rulings_stand

  upheld_fairly = tx.keeps_rule(
    "a strike is only upheld after its contest, and a wait for a second opinion",
    upholding_waits_for_the_contest(before, after, tx),
  )
  proved require upheld_fairly
}

fn only_moderators_judge(before: State, after: State, tx: Tx) -> Bool {
  after.forum.strikes.all_changes(before.forum.strikes, (id, was, strike) => {
    (strike?.reasons == was?.reasons and strike?.ruling == was?.ruling)
      or may_moderate(before, tx, id)
  })
}

// A later moderator's reason goes after the others.
fn reasons_are_kept(before: State, after: State) -> Bool {
  after.forum.strikes.all_changes(before.forum.strikes, (_, old_strike, new_strike) => {
    was = old_strike else return true
    new_strike is some(strike) and strike.reasons.starts_with(was.reasons)
  })
}

// A lift's date goes into the tally, so an earlier one could undo a pause that has been served.
fn rulings_are_kept(before: State, after: State, tx: Tx) -> Bool {
  after.forum.strikes.all_changes(before.forum.strikes, (_, was, strike) => {
    if strike?.ruling == was?.ruling { return true }
    ruling = strike?.ruling else return false
    ruling.at == tx.now and (was?.ruling is none or ruling.verdict is :lifted)
  })
}

fn only_writers_contest(before: State, after: State, tx: Tx) -> Bool {
  after.forum.strikes.all_changes(before.forum.strikes, (id, was, strike) => {
    strike?.contest == was?.contest or (was?.contest is none and is_writer(before, tx, id))
  })
}

fn lifted_strikes_stay_lifted(before: State, after: State) -> Bool {
  after.forum.strikes.all_old_rows(before.forum.strikes, was => was.ruling?.verdict != :lifted)
}

// A post has room for just one strike. It would still count again if it were given a later date.
fn strikes_keep_their_date(before: State, after: State, tx: Tx) -> Bool {
  after.forum.strikes.all_changes(before.forum.strikes, (_, old_strike, new_strike) => {
    new_strike is some(strike) and strike.given == (old_strike?.given else tx.now)
  })
}

fn the_paused_do_not_post(before: State, after: State, tx: Tx) -> Bool {
  adds_no_post =
    after.forum.posts.all_changes(before.forum.posts, (_, old_post, _) => old_post is not none)
  adds_no_post or before.diaries.of_actor(tx).standing(before.forum, tx.now).paused_until is none
}

// Whoever gave the strike has to leave two days for a second opinion. This doesn't use
// `house_rules.second_opinion_time`, so that a slip there breaks this rule.
fn upholding_waits_for_the_contest(before: State, after: State, tx: Tx) -> Bool {
  after.forum.strikes.all_changes(before.forum.strikes, (id, was, strike) => {
    if strike?.ruling == was?.ruling or strike?.ruling?.verdict != :upheld { return true }
    wait = if before.diaries.of_actor(tx).struck.has(id) { 48h } else { 0s }
    was?.contest is some(contest) and contest.arrives + wait <= tx.now
  })
}

// The rules about reports, of both posts and answers.
import server/backend { Tx }
import ../../share/house_rules { Ground }
import ../../share/post_ids { PostId }
import ../state { State }
import ./caller { may_moderate, may_moderate_answer, new_marks }

pub fn enforce(before: State, after: State, edit tx: Tx) {
  reports_heard = tx.keeps_rule(
    "only a moderator who didn't write a post clears its reports",
    only_moderators_clear_reports(before, after, tx),
  )
  proved require reports_heard

  reports_wait = tx.keeps_rule(
    "a report stays open until it's dismissed, or a reason names its rule",
    reports_stay_open(before, after),
  )
  proved require reports_wait

  said_once = tx.keeps_rule(
    "a person gives a post one report and one reason at most",
    reports_and_reasons_count_once(before, after, tx),
  )
  proved require said_once

  answer_reports_wait = tx.keeps_rule(
    "a person reports an answer once, and only a moderator who didn't write it dismisses that",
    answer_reports_count_once_and_stay_open(before, after, tx),
  )
  proved require answer_reports_wait
}

fn only_moderators_clear_reports(before: State, after: State, tx: Tx) -> Bool {
  after.forum.reports.all_changes(before.forum.reports, (id, old_reports, new_reports) => {
    (was, reports) = (old_reports else [], new_reports else [])
    (reports.size > was.size and reports.starts_with(was)) or may_moderate(before, tx, id)
  })
}

fn reports_stay_open(before: State, after: State) -> Bool {
  after.forum.reports.all_changes(before.forum.reports, (id, old_reports, new_reports) => {
    if new_reports is none and is_dismissal(before, after) { return true }
    (was, reports) = (old_reports else [], new_reports else [])
    Ground.all.all(ground => {
      reports.count(it => it == ground) >= was.count(it => it == ground)
        or reasons_naming(after, id, ground) > reasons_naming(before, id, ground)
    })
  })
}

// A dismissal changes no post or strike, so reports can't go as a side effect of anything that
// does.
fn is_dismissal(before: State, after: State) -> Bool {
  after.forum.posts.all_changes(before.forum.posts, (_, _, _) => false)
    and after.forum.strikes.all_changes(before.forum.strikes, (_, _, _) => false)
}

fn reasons_naming(db: State, id: PostId, ground: Ground) -> Int {
  strike = db.forum.strikes.get(id) else return 0
  strike.reasons.count(reason => reason.ground == ground)
}

// A list grows by one at most, and only as its post gets a mark in the caller's diary.
fn reports_and_reasons_count_once(before: State, after: State, tx: Tx) -> Bool {
  (old_diary, diary) = (before.diaries.of_actor(tx), after.diaries.of_actor(tx))
  one_report = after.forum.reports.all_changes(before.forum.reports, (id, was, reports) => {
    (reports?.size else 0) <= (was?.size else 0) + new_marks(old_diary.reported, diary.reported, id)
  })

  one_report and after.forum.strikes.all_changes(before.forum.strikes, (id, was, strike) => {
    (strike?.reasons.size else 0)
      <= (was?.reasons.size else 0) + new_marks(old_diary.struck, diary.struck, id)
  })
}

// A list grows by one, as its answer gets a mark in the caller's diary. Or else it's dismissed,
// which can't be a side effect of hiding the answer.
fn answer_reports_count_once_and_stay_open(before: State, after: State, tx: Tx) -> Bool {
  marked = before.diaries.of_actor(tx).reported_answers
  marks = after.diaries.of_actor(tx).reported_answers
  after.company.reports.all_changes(before.company.reports, (id, old_reports, new_reports) => {
    was = old_reports else []
    if new_reports is some(reports) {
      reports.starts_with(was) and reports.size <= was.size + new_marks(marked, marks, id)
    } else {
      may_moderate_answer(before, tx, id)
        and after.company.answers.get(id) == before.company.answers.get(id)
    }
  })
}

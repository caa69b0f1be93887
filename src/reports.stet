// Members point moderators to a post or an answer. A report is only a choice of house rule, with no
// words that could show who sent it.
import calls { Seen }
import server/backend { Tx }
import ../share/house_rules { Ground }
import ../share/post_ids { AnswerId, PostId }
import ../share/targets { Target }
import ./access
import ./forum { add_report }
import ./state { State }

export mutation send(edit db: State, edit tx: Tx, id: PostId, ground: Ground) {
  report(edit db, tx, :post(id), ground)
}

export mutation send_for_answer(edit db: State, edit tx: Tx, id: AnswerId, ground: Ground) {
  report(edit db, tx, :answer(id), ground)
}

fn report(edit db: State, tx: Tx, target: Target, ground: Ground) {
  viewer = access.actor(db.diaries, tx)
  access.check_may_report(db.forum, db.company, viewer, tx, target)
  match target {
    :post(id) => add_report(edit db.forum.reports, id, ground)
    :answer(id) => add_report(edit db.company.reports, id, ground)
  }

  var diary = copy viewer.diary
  diary.note_report(target, tx.now)
  db.diaries.save(tx, diary)
}

// `seen` keeps a moderator from dismissing a report that they haven't read.
export mutation dismiss(edit db: State, edit tx: Tx, id: PostId, seen: Seen<List<Ground>>) {
  claim if succeeds { seen.value == (old db).forum.reports_of(id) }
  claim db.forum.reports.differs_only_at(old db.forum.reports, id)

  _ = access.post_to(:moderate, db.forum, access.actor(db.diaries, tx), id)
  seen.check_unchanged(db.forum.reports_of(id))
  db.forum.reports.remove(id)
}

export mutation dismiss_for_answer(
  edit db: State,
  edit tx: Tx,
  id: AnswerId,
  seen: Seen<List<Ground>>,
) {
  claim if succeeds { seen.value == (old db).company.reports_of(id) }
  claim db.company.reports.differs_only_at(old db.company.reports, id)

  _ = access.answer_to_moderate(db.company, tx, id)
  seen.check_unchanged(db.company.reports_of(id))
  db.company.reports.remove(id)
}

// The rules about offices and answers.
import server/backend { Tx }
import ../company { Answer }
import ../roles { Role }
import ../state { State }
import ./caller { is_own_answer, may_moderate_answer }

pub fn enforce(before: State, after: State, edit tx: Tx) {
  appointed =
    tx.keeps_rule("only an admin changes an office", only_admins_give_offices(before, after, tx))
  proved require appointed

  answer_signed = tx.keeps_rule(
    "an answer is signed with its writer's own address and office",
    answers_are_signed_by_their_writer(before, after, tx),
  )
  proved require answer_signed

  answer_stands =
    tx.keeps_rule("nobody rewrites or withdraws an answer", answers_are_kept(before, after))
  proved require answer_stands

  answer_hidden_fairly = tx.keeps_rule(
    "only a moderator who didn't write an answer hides or restores it",
    only_moderators_hide(before, after, tx),
  )
  proved require answer_hidden_fairly
}

fn only_admins_give_offices(before: State, after: State, tx: Tx) -> Bool {
  after.company.offices.all_changes(before.company.offices, (_, _, _) => tx.role >= Role.admin.rank)
}

fn answers_are_signed_by_their_writer(before: State, after: State, tx: Tx) -> Bool {
  after.company.answers.all_changes(before.company.answers, (_, old_answer, new_answer) => {
    old_answer is not none
      or (new_answer is some(answer)
        and is_own_answer(tx, answer)
        and before.company.offices.get(tx.user_id) == answer.office)
  })
}

fn answers_are_kept(before: State, after: State) -> Bool {
  after.company.answers.all_changes(before.company.answers, (_, old_answer, new_answer) => {
    was = old_answer else return true
    new_answer is some(answer) and answer == Answer { ..was, is_hidden: answer.is_hidden }
  })
}

fn only_moderators_hide(before: State, after: State, tx: Tx) -> Bool {
  after.company.answers.all_changes(before.company.answers, (id, was, answer) => {
    answer?.is_hidden == (was?.is_hidden else false) or may_moderate_answer(before, tx, id)
  })
}

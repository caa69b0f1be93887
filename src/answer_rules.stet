// The rules about offices and answers, each of which compares the State before a change with the
// State after it. `State.rules` enforces them.
import server/backend { Tx }
import ../share/post_ids { thread_of }
import ./access
import ./company { Answer, count_shown_answers }
import ./forum { shows_opening }
import ./roles { Role }
import ./state { State }

pub fn only_admins_give_offices(before: State, after: State, tx: Tx) -> Bool {
  after.company.offices.all_changes(before.company.offices, (_, _, _) => tx.role >= Role.admin.rank)
}

pub fn answers_are_signed_by_their_writer(before: State, after: State, tx: Tx) -> Bool {
  after.company.answers.all_changes(before.company.answers, (_, old_answer, new_answer) => {
    old_answer is not none
      or (new_answer is some(answer)
        and access.address(tx) == answer.address
        and before.company.offices.get(tx.user_id) == answer.office)
  })
}

pub fn answers_are_kept(before: State, after: State) -> Bool {
  after.company.answers.all_changes(before.company.answers, (_, old_answer, new_answer) => {
    was = old_answer else return true
    new_answer is some(answer) and answer == Answer { ..was, is_hidden: answer.is_hidden }
  })
}

// This is only about new answers, so showing a hidden one again can take a thread past the limit.
pub fn answers_need_room(before: State, after: State) -> Bool {
  after.company.answers.all_changes(before.company.answers, (id, old_answer, _) => {
    thread = thread_of(id)
    old_answer is not none
      or (shows_opening(before.forum.posts, thread)
        and count_shown_answers(before.company.answers, thread) < 20
        and count_shown_answers(after.company.answers, thread) <= 20)
  })
}

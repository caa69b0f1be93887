// Answering a thread for the company. This never opens a diary, so that nothing which is signed
// with an address can depend on its writer's aliases, strikes or pause.
import server/backend { Tx }
import ../share/post_ids { AnswerId }
import ./access
import ./company { Answer }
import ./forum { hour_of, PostText, Thread }
import ./state { State }

export mutation answer(edit db: State, edit tx: Tx, thread: Int, text: PostText) -> AnswerId {
  office = access.office_to_answer_from(db.company, tx)
  saved = access.thread_to_answer(db.forum, db.company, thread)
  (address, hour) = (access.address(tx) else panic("a caller has an account"), hour_of(tx.now))
  db.forum.threads.put(thread, Thread { ..saved, active_hour: hour })
  company.add_answer(edit db.company.answers, thread, Answer { address, office, text, hour })
}

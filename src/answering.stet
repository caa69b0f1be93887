// Answering a thread for the company. This never opens a diary, so that nothing which is signed
// with an address can depend on its writer's aliases, strikes or pause.
import server/backend { Tx }
import ../share/post_ids { AnswerId }
import ./access
import ./company { Answer, Company, count_shown_answers }
import ./forum { hour_of, PostText, shows_opening }
import ./state { State }

export mutation answer(edit db: State, edit tx: Tx, thread: Int, text: PostText) -> AnswerId {
  // These say when it's accepted and what's saved, with no word of a diary or a strike.
  spec held = (old db).company.offices.row(old tx.user_id)
  claim succeeds
    == (held is not none
      and (old db).forum.threads.row(thread) is not none
      and shows_opening(old db.forum.posts, thread)
      and count_shown_answers(old db.company.answers, thread) < 20)
  claim if succeeds {
    result == (thread, (old db).company.answers.count_under(thread) + 1)
      and db.company.answers.row(result) is some(added)
      and added.address == access.address(old tx)
      and added.office == held
      and added.text == text
      and added.hour == hour_of(old tx.now)
      and not added.is_hidden
  }

  // Nothing of it is saved outside its own row, where hiding it wouldn't reach. Nor is it a post,
  // so it gives no alias and uses none of the daily limit.
  claim identical(db, State {
    ..old db,
    company: Company { ..old db.company, answers: db.company.answers },
  })

  claim if succeeds {
    db.company.answers.differs_only_at(old db.company.answers, result)
  }

  office = access.office_to_answer_from(db.company, tx)
  access.check_takes_answer(db.forum, db.company, thread)
  (address, hour) = (access.address(tx) else panic("a caller has an account"), hour_of(tx.now))
  company.add_answer(edit db.company.answers, thread, Answer { address, office, text, hour })
}

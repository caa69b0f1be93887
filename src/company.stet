// Who may speak for the company, and what they've said. Offices and answers name people, so they're
// kept apart from the forum's tables, and none of them has an alias.
import server/store
import ../share/house_rules { Ground }
import ../share/post_ids { AnswerId, thread_of }
import ./forum { PostText }

pub type Office = Text
  where not it.is_blank() and it.char_count() <= 60, "Enter an office of up to 60 characters."

// The address and the office are its writer's, as they were when it was written.
pub data Answer {
  address: Text,
  office: Office,
  text: PostText,
  hour: Moment,
  is_hidden: Bool = false,  // by a moderator
}

pub data AnswerIndexes { shown_in: store.Index<Int> }

pub AnswerIndexes is store.Indexes<AnswerId, Answer> {
  fn add_keys(edit self, id: AnswerId, answer: Answer) {
    if not answer.is_hidden { @shown_in.add(thread_of(id)) }
  }
}

pub type Company {
  pub offices: store.Table<Text, Office> = store.Table(),  // by account
  pub answers: store.Table<AnswerId, Answer, store.InMemory, AnswerIndexes> = store.Table(),
  pub reports: store.Table<AnswerId, List<Ground>> = store.Table(),  // only those that are open
}

pub Company is store.Tables

pub fn Company.reports_of(self, id: AnswerId) -> List<Ground> { @reports.get(id) else [] }

// Each function below takes just one table, so the secrecy proofs can see that it reads no other.
pub type Answers = store.Table<AnswerId, Answer, store.InMemory, AnswerIndexes>

pub fn count_shown_answers(answers: Answers, thread: Int) -> Int {
  // The rules and the code both call this, so only these claims would notice a mistake in it.
  spec counted = answers.rows_with(it => it.shown_in, thread)
  claim result == min(counted.size(), 1 << 50)  // An index counts no higher.
  claim every id: AnswerId {
    counted.has(id) == (id.0 == thread and answers.row(id)?.is_hidden == false)
  }

  answers.count_by(it => it.shown_in, thread)
}

pub fn add_answer(edit answers: Answers, thread: Int, answer: Answer) -> AnswerId {
  id = (thread, answers.count_under(thread) + 1)
  answers.insert(id, answer)
  id
}

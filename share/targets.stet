// What a member reports, and a moderator hides. A post and an answer can have the same id.
import ./post_ids { AnswerId, number_of, PostId }

pub type Target = post(PostId) | answer(AnswerId)

pub table noun_for(target: Target) -> Str {
  :post(_)   => "post"
  :answer(_) => "answer"
}

pub fn number_for(target: Target) -> Int {
  match target {
    :post(id) | :answer(id) => number_of(id)
  }
}

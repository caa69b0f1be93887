// What a member reports, and a moderator hides. A post and an answer can have the same id.
import ./post_ids { AnswerId, PostId }

pub type Target = post(PostId) | answer(AnswerId)

pub table noun_for(target: Target) -> Str {
  :post(_)   => "post"
  :answer(_) => "answer"
}

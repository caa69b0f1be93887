// A thread's id, and the post's number in it, from 1. One count for the whole forum would show
// which posts in different threads were written in one sitting.
pub type PostId = (Int, Int)

pub fn thread_of(id: PostId) -> Int { id.0 }
pub fn number_of(id: PostId) -> Int { id.1 }
pub fn opening_of(thread: Int) -> PostId { (thread, 1) }

// A thread's id, and the answer's number in it, from 1. Answers are numbered apart from posts.
pub type AnswerId = (Int, Int)

// Whether a page's list of numbers has each of these posts or answers, which are in one thread.
pub fn has_all(numbers: [Int], ids: [(Int, Int)]) -> Bool {
  listed = Set.of(numbers)
  ids.all(id => listed.has(number_of(id)))
}

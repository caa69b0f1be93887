// Who may see and do what. Queries and mutations get their rows from these functions, and don't
// test the caller themselves.
import calls
import ../share/post_ids { PostId }
import ./forum { Forum, Post, Thread }

// Every member may read every thread.
pub fn thread(forum: Forum, id: Int) -> Thread {
  forum.threads.get(id) else fail calls.not_found("There's no such thread.")
}

pub fn post(forum: Forum, id: PostId) -> Post {
  forum.posts.get(id) else fail calls.not_found("There's no such post.")
}

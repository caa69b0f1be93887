// Who may see and do what. Queries and mutations get their rows from these functions, and don't
// test the caller themselves.
import calls
import server/backend { Tx, User }
import ../share/post_ids { PostId }
import ./diaries { Diaries, Diary }
import ./forum { Forum, Post, Thread }
import ./roles { Role }

// All that's known of whoever is calling. Only this file can make one.
pub check Viewer { pub readonly is_moderator: Bool, pub readonly diary: Diary }

pub fn reader(diaries: Diaries, user: User) -> Viewer {
  Viewer { is_moderator: user.role >= Role.moderator.rank, diary: diaries.of_reader(user) }
}

// Every member may read every thread.
pub fn thread(forum: Forum, id: Int) -> Thread {
  forum.threads.get(id) else fail calls.not_found("There's no such thread.")
}

pub fn post(forum: Forum, id: PostId) -> Post {
  forum.posts.get(id) else fail calls.not_found("There's no such post.")
}

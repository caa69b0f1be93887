// The facts about a thread from which the list of threads and Your masks each make a row. They're
// the same for every reader, and have no withdrawn or hidden words. If a row needs another such
// fact, add it here.
import ../share/post_ids { PostId }
import ../share/statuses { Status }
import ./company { Company }
import ./forum { Forum }
import ./readable { ReadablePost, ReadableThread }
import ./status { status_of }

pub data Overview {
  id: Int,
  thread: ReadableThread,
  posts: List<(PostId, ReadablePost)>,
  status: Status?,
  active_hour: Moment,
}

pub fn Overview.new(forum: Forum, company: Company, id: Int) -> Overview {
  Overview {
    id,
    thread: readable.thread(forum, id),
    posts: readable.posts_in(forum.posts, id),
    status: status_of(forum, company, id),
    active_hour: readable.active_hour(forum.posts, company.answers, id),
  }
}

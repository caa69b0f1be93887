// What the page works out from a thread's posts. Each `posts` has all of them, in order.
import ../../share/branches { branch_from, Link }
import ../../share/post_ids { number_of }
import ../../src/discussion { ShownPost }

// Whether it's neither withdrawn nor hidden.
pub fn is_shown(post: ShownPost) -> Bool { post.body is :words(_) }

pub fn numbered(posts: [ShownPost], number: Int?) -> ShownPost? { posts.get((try number) - 1) }

// The numbers of the posts that have a shown reply under them, at any depth.
pub fn posts_with_shown_reply(posts: [ShownPost]) -> Set<Int> {
  var found = Set<Int>()
  for post in reverse posts {
    earlier = post.reply_to else continue
    if is_shown(post) or found.has(number_of(post.id)) { found.add(earlier) }
  }

  found
}

// Of a post and the replies under it, the numbers of those that are shown.
pub fn shown_in_branch(posts: [ShownPost], top: Int) -> List<Int> {
  branch =
    branch_from(top, posts.map(it => Link { number: number_of(it.id), reply_to: it.reply_to }))
  posts.filter(is_shown).map(it => number_of(it.id)).filter(it => branch.has(it))
}

// Why one pass over a thread finds a post's replies at every depth.
part of forum

// A set that has top, and just the later posts that reply to one that it has, is top's branch.
proof fn branch_is_found(posts: Posts, top: PostId, branch: Set<Int>, number: Int) {
  require every n: Int {
    branch.has(n)
      == (n == top.1
        or (n > top.1
          and posts.row((top.0, n))?.reply_to is some(earlier)
          and earlier < n
          and branch.has(earlier)))
  }

  claim branch.has(number) == is_in_branch(posts, top, number)
  decreases max(number - top.1, 0)

  if number > top.1 and posts.row((top.0, number))?.reply_to is some(earlier) and earlier < number {
    branch_is_found(posts, top, branch, earlier)
  }
}

// A branch is a post and the replies under it, at any depth. The page counts it, and the server
// hides it.

pub data Link { number: Int, reply_to: Int? }

// The numbers of the posts in a branch, whether or not they're shown. `links` has the thread's
// posts in order. A reply comes after the post that it replies to, so one pass finds them all.
pub fn branch_from(top: Int, links: [Link]) -> Set<Int> {
  claim if links.strictly_sorted((a, b) => a.number < b.number) { is_branch(result, top, links) }

  var branch = Set.of([top])
  for link in links {
    if link.number > top and link.reply_to is some(earlier) and branch.has(earlier) {
      branch.add(link.number)
    }
  }

  branch
}

pub spec fn is_branch(branch: Set<Int>, top: Int, links: [Link]) -> Bool {
  every number: Int {
    branch.has(number)
      == (number == top
        or (number > top and any link in links {
          link.number == number
            and link.reply_to is some(earlier)
            and earlier < number
            and branch.has(earlier)
        }))
  }
}

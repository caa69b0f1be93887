// Hiding a post with the replies under it.
import tasks
import server/scenarios { TestClient, checkpoint, wait }
import ./desk
import ./discussion
import ./main { play }
import ./moderation
import ./my_strikes { contested }
import ./people { invited, joined }
import ./posting { started }
import ./reports

data Cast {
  ann: TestClient,
  bo: TestClient,
  cy: TestClient,
  di: TestClient,
  mo: TestClient,
  mi: TestClient,
}

// In thread 1, posts 3 and 6 reply to 2, 4 replies to 3, and 7 to 5. Posts 2 and 5 are to everyone.
fn seven_posts() -> Cast {
  (ann, bo, cy, di) = (joined("ann"), joined("bo"), joined("cy"), joined("di"))
  _ = started(ann, "Pay", "One")
  reply(bo, none, "Two")
  reply(cy, 2, "Three")
  reply(ann, 3, "Four")
  reply(di, none, "Five")
  reply(di, 2, "Six")
  reply(cy, 5, "Seven")
  Cast { ann, bo, cy, di, mo: joined("mo", :moderator), mi: joined("mi", :moderator) }
}

fn reply(writer: TestClient, to: Int?, text: Str = "Me too.") {
  _ = writer.send(Server.posting.reply(1, to, text))
}

fn hide(moderator: TestClient, number: Int, counted: List<Int>) {
  moderator.send(Server.moderation.hide_with_replies((1, number), counted))
}

fn hidden(reader: TestClient, thread: Int = 1) -> List<Int> {
  reader.send(Server.discussion.read(thread)).posts
    .filter(it => it.body is :hidden)
    .map(it => it.id.1)
}

const uncounted = "There's a post that your screen didn't count, so nothing was hidden. Try again."

const own_post =
  "One of these posts is your own, so this is for another moderator. Only you are told that."

test "only a moderator hides a branch, and nothing outside it, whatever they say they counted"
    with scenarios {
  play(() => {
    Cast { ann, bo, mo, .. } = seven_posts()
    _ = started(ann, "Desks")
    for number in 1..5 { _ = ann.send(Server.posting.reply(2, number, "More.")) }
    expect hide(bo, 5, [5, 7]) fails e and e.message == "Only moderators can do that."
    expect hide(mo, 8, [8]) fails e and e.message == "There's no such post."
    expect hidden(bo).is_empty()

    hide(mo, 3, each([3, 4], [7, 6, 5, 4, 4, 3, 2, 1, 0, -1]))
    expect hidden(bo) == [3, 4] and hidden(bo, 2).is_empty()
  })
}

test "reports, strikes and contests stay as they were, and each post is shown again by itself"
    with scenarios {
  play(() => {
    Cast { di, mo, mi, .. } = seven_posts()
    di.send(Server.reports.send((1, 3), :unmasking))
    _ = contested(di, moderation.struck(mi, (1, 6)))
    hide(mo, 2, [2, 3, 4, 6])
    queue = mo.send(Server.desk.waiting())
    expect queue.map(it => (it.post.id, it.reports)) == [((1, 3), [:unmasking]), ((1, 6), [])]
    expect queue.map(it => it.strike?.contest) == [none, "It was about the policy."]
    expect di.send(Server.my_strikes.record()).strikes.map(it => it.counts) == [true]
    expect mo.send(Server.desk.log()).size == 1

    mi.send(Server.moderation.set_hidden((1, 2), false))
    expect hidden(di) == [3, 4, 6]
  })
}

test "a post that wasn't counted stops it, even if the total is the same" with scenarios {
  play(() => {
    Cast { ann, bo, mo, mi, .. } = seven_posts()
    mi.send(Server.moderation.set_hidden((1, 6), true))
    ann.send(Server.posting.withdraw((1, 4)))
    if each(true, false) {
      reply(bo, 4)
    } else {
      mi.send(Server.moderation.set_hidden((1, 6), false))
    }

    before = hidden(bo)
    expect hide(mo, 2, [2, 3, 4]) fails e and e.message == uncounted
    expect hidden(bo) == before
  })
}

test "a moderator's own shown reply makes it another's job, and leaves no sign of whose it is"
    with scenarios {
  play(() => {
    Cast { bo, mo, mi, .. } = seven_posts()
    reply(mo, 4)
    reply(bo, 8)
    before = bo.send(Server.discussion.read(1))
    expect hide(mo, 2, [2, 3, 4, 6, 8, 9]) fails e and e.message == own_post
    expect hide(mo, 8, [8, 9]) fails e and e.message == own_post
    expect bo.send(Server.discussion.read(1)) == before

    hide(mo, 5, [5, 7])
    hide(mi, 2, [2, 3, 4, 6, 8, 9])
    expect hidden(bo) == [2, 3, 4, 5, 6, 7, 8, 9]
  })
}

test "a moderator's own reply is no obstacle once it's withdrawn or hidden" with scenarios {
  play(() => {
    Cast { bo, mo, mi, .. } = seven_posts()
    reply(mo, 7)
    reply(bo, 8)
    is_withdrawn = each(true, false)
    if is_withdrawn {
      mo.send(Server.posting.withdraw((1, 8)))
    } else {
      mi.send(Server.moderation.set_hidden((1, 8), true))
    }

    hide(mo, 5, [5, 7, 9])
    expect hidden(bo) == if is_withdrawn { [5, 7, 9] } else { [5, 7, 8, 9] }
  })
}

test "a reply that races two moderators is never hidden uncounted" with scenarios {
  play(() => {
    Cast { bo, mo, mi, .. } = seven_posts()
    first = each(0..3)
    replies = tasks.map_index(3, i => match (first + i) % 3 {
      0 => mo.post_call(Server.moderation.hide_with_replies((1, 2), [2, 3, 4, 6]))
      1 => mi.post_call(Server.moderation.hide_with_replies((1, 5), [5, 7]))
      else => bo.post_call(Server.posting.reply(1, 4, "Late."))
    })

    was_stopped = replies.any(it => it.contains(uncounted))
    expect hidden(bo) == if was_stopped { [5, 7] } else { [2, 3, 4, 5, 6, 7] }
  })
}

test "a crash or a failing disk leaves all of them hidden, or none" with scenarios {
  play(() => {
    Cast { bo, mo, .. } = seven_posts()
    hiding = Server.moderation.hide_with_replies((1, 2), [2, 3, 4, 6])
    _ = simulate(() => mo.post_call(hiding))
    expect hidden(bo) is [] | [2, 3, 4, 6]
    mo.send(hiding)
    expect hidden(bo) == [2, 3, 4, 6]
  })
}

test "the log doesn't say who hid a branch, or was refused for having written in it"
    with scenarios {
  play(() => {
    _ = seven_posts()
    (mu, account) = invited("mu", :moderator)
    since = checkpoint()
    reply(mu, 7)
    expect hide(mu, 5, [5, 7, 8]) fails e and e.message == own_post
    hide(mu, 3, [3, 4])
    wait(1m)
    expect not since.was_logged(account)
  })
}

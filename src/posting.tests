import tasks
import test_tabs { css }
import server/scenarios { checkpoint, kill, move_clock, wait }
import ../share/post_ids { thread_of }
import ./agreeing
import ./desk
import ./discussion
import ./helpers {
  alias_on, invited, is_paused, joined, let_screens_catch_up, list_call, listed, post_as_seen,
  replied, started, struck,
}
import ./main { play }
import ./moderation
import ./my_masks
import ./my_strikes
import ./reports

test "each thread numbers its own posts" with scenarios {
  play(() => {
    ann = joined("ann")
    (pay, desks) = (started(ann, "Pay"), started(ann, "Desks"))
    expect replied(ann, thread_of(desks)) == (2, 2)
    expect replied(ann, thread_of(pay)) == (1, 2)
  })
}

test "a reply needs a thread and a post that exist" with scenarios {
  play(() => {
    ann = joined("ann")
    _ = started(ann, "Pay")
    expect replied(ann, 2, "Hi") fails e and e.message == "There's no such thread."
    expect replied(ann, 1, "Hi", to: 2) fails e and e.message == "There's no such post."
  })
}

test "a person gets 200 posts a day, from all their devices and across a restart" with scenarios {
  set_time_limit(2m)
  play(() => {
    ann = joined("ann")
    threads = [started(ann, "Pay"), started(ann, "Desks")]
    for i in 0..196 { _ = replied(ann, thread_of(threads[i % 2])) }
    at_once = tasks.map_index(4, _ => ann.post_call(Server.posting.reply(1, none, "More.")))
    expect at_once.map(it => it.status()).sorted() == [200, 200, 403, 403]

    ann.send(Server.posting.withdraw(threads[1]))
    kill()
    scenarios.start([])
    move_clock(14h)
    expect started(ann, "Lunch") fails e
      and e.message == "You've reached the limit of 200 posts in a day."
    _ = started(joined("bo"), "Lunch")
    move_clock(1h)
    _ = started(ann, "Tomorrow")
  })
}

const full = "This thread is full. Start a new one."

// Starts thread 1 with 999 posts, which takes five people's daily limits.
fn nearly_fill_thread() {
  writers = List.filled_by(5, i => joined("writer{i}"))
  _ = started(writers[0], "Pay")
  for i in 1..999 { _ = replied(writers[i % 5], 1) }
}

test "a thread that shows 1,000 posts takes no reply, until some are hidden or withdrawn"
    with scenarios {
  set_time_limit(5m)
  play(() => {
    nearly_fill_thread()
    (ann, (bo, bo_id), mo) = (joined("ann"), invited("bo"), joined("mo", :moderator))
    (anns, since) = (replied(ann, 1), checkpoint())
    expect replied(bo, 1) fails e and e.message == full
    wait(1m)
    expect not since.was_logged(bo_id)
    expect bo.send(Server.my_masks.list()).is_empty()
    bo.send(Server.agreeing.set(anns, true))
    bo.send(Server.reports.send(anns, :attack))

    mo.send(Server.moderation.set_hidden((1, 2), true))
    bos = replied(bo, 1)
    mo.send(Server.moderation.set_hidden((1, 2), false))
    kill()
    scenarios.start([])
    ann.send(Server.posting.withdraw(anns))
    expect replied(ann, 1) fails e and e.message == full

    // There's now room for one.
    bo.send(Server.posting.withdraw(bos))
    writers = [ann, bo, mo]
    at_once = tasks.map_index(3, i => writers[i].post_call(Server.posting.reply(1, none, "Me.")))
    expect at_once.map(it => it.status()).sorted() == [200, 403, 403]
  })
}

test "a thread that fills up says so, and keeps what was typed until there's room"
    with scenarios, test_tabs {
  set_time_limit(5m)
  play(() => {
    nearly_fill_thread()
    (ann, tab) = (joined("ann"), joined("bo").open_tab("/threads/1"))
    tab.type("Your reply", "One more thing.")
    expect not tab.is_visible(full)
    tab.set_network(:late_request(3s))
    tab.click("Post reply")
    anns = replied(ann, 1)
    tab.set_network(:ok)
    wait(5s)
    expect tab.texts(css(".alert.warning")).has(full) and tab.is_disabled("Post reply")
    expect tab.value("Your reply") == "One more thing."
    expect tab.is_visible("You have no mask here yet")

    ann.send(Server.posting.withdraw(anns))
    let_screens_catch_up()
    tab.click("Post reply")
    expect post_as_seen(ann, (1, 1_001)).body == :words("One more thing.")
  })
}

test "a withdrawn post and its title reach nobody, not even by a search" with scenarios, test_tabs {
  play(() => {
    (ann, bo, mo) = (joined("ann"), joined("bo"), joined("mo", :moderator))
    id = started(ann, "Zebra crossing", "I sit by the zebra print.")
    _ = struck(mo, replied(bo, 1, "Careful.", to: 1))
    expect mo.send(Server.posting.withdraw(id)) fails e and e.message == "That isn't your post."
    tab = ann.open_tab("/threads/1")
    tab.click("Withdraw post 1")
    tab.click("Withdraw it")
    expect tab.texts(css(".words")) == ["Withdrawn by its writer.", "Careful."]

    replies = [
      mo.post_call(list_call()),
      mo.post_call(Server.discussion.read(1)),
      mo.post_call(Server.desk.log()),
      bo.post_call(Server.my_strikes.record()),
    ]
    for reply in replies {
      expect reply.contains("Untitled thread") and not reply.contains("ebra")
    }

    expect listed(mo, "zebra").is_empty()
    expect mo.send(Server.desk.case(id)) fails e and e.message == "That post has been withdrawn."
    expect struck(mo, id) fails e and e.message == "That post has been withdrawn."
    expect mo.send(Server.reports.send(id, :attack)) fails e
      and e.message == "That post is no longer shown."
  })
}

test "withdrawing a reported post doesn't dodge its strike" with scenarios {
  play(() => {
    (ann, mo) = (joined("ann"), joined("mo", :moderator))
    id = started(ann, "Fools", "All of them.")
    joined("bo").send(Server.reports.send(id, :attack))
    ann.send(Server.posting.withdraw(id))
    expect listed(mo).is_empty()
    quote = mo.send(Server.desk.case(id)).post
    expect quote.title == "Fools" and quote.text == "All of them."
    _ = struck(mo, id)
    expect ann.send(Server.my_strikes.record()).strikes[0].counts
  })
}

test "withdrawing a post that a moderator has just hidden doesn't dodge its strike"
    with scenarios, test_tabs {
  play(() => {
    (ann, mo) = (joined("ann"), joined("mo", :moderator))
    for title in ["Fools", "Liars", "Crooks"] {
      id = started(ann, title, "All of them.")
      mo.send(Server.moderation.set_hidden(id, true))
      ann.send(Server.posting.withdraw(id))
      _ = struck(mo, id)
    }

    expect is_paused(ann)
    tab = mo.open_tab("/threads/1")
    tab.click("Open in moderation")
    expect tab.texts(css(".words")) == ["All of them."]
  })
}

test "a reply that's turned to everyone keeps its text, and is under no post"
    with scenarios, test_tabs {
  play(() => {
    (ann, bo) = (joined("ann"), joined("bo"))
    _ = started(ann, "Pay")
    for _ in 0..2 { _ = replied(ann, 1) }
    (tab, replying) = (bo.open_tab("/threads/1"), "Replying to {alias_on(bo, (1, 3))}")
    tab.click("Reply to post 3")
    tab.type("Your reply", "For all.")
    expect tab.screen().contains(replying)
    tab.click("Reply to everyone instead")
    expect not tab.screen().contains("Replying to") and tab.value("Your reply") == "For all."

    tab.click("Post reply")
    posted = post_as_seen(ann, (1, 4))
    expect posted.body == :words("For all.") and posted.reply_to is none
  })
}

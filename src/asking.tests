import tasks
import test_tabs { css }
import server/scenarios { TestClient, checkpoint, move_clock, wait }
import ../share/post_ids { thread_of }
import ../share/statuses { Status }
import ./answering
import ./discussion
import ./helpers {
  answered, asked, badges, in_office, invited, is_paused, joined, let_screens_catch_up, listed,
  replied, signed_in, started, struck,
}
import ./main { play }
import ./moderation
import ./posting

fn status_in(reader: TestClient, thread: Int) -> Status? {
  reader.send(Server.discussion.read(thread)).status
}

const since_first = "Awaiting answer since Mar 1, 2027"

test "a starter asks, asks again and resolves, and everyone's screen follows"
    with scenarios, test_tabs {
  play(() => {
    (ann, bo, hana) = (joined("ann"), joined("bo"), in_office("hana"))
    tab = ann.open_tab("/new")
    tab.type("Title", "Pay")
    tab.type("Your post", "Frozen?")
    tab.click("Ask the company for an answer")
    tab.click("Post thread")
    other = bo.open_tab("/threads/1")
    expect badges(other) == [since_first]
    move_clock(24h)
    ann.send(Server.asking.ask(1))
    expect badges(other) == [since_first]
    _ = answered(hana, 1)
    expect badges(other) == ["Answered"]
    expect not other.is_visible("Ask for another answer")
      and not other.is_visible("Mark as resolved")

    move_clock(24h)
    tab.click("Ask for another answer")
    expect badges(other) == ["Awaiting answer since Mar 3, 2027"]
    expect not tab.is_visible("Mark as resolved")
    expect ann.send(Server.asking.resolve(1, [1])) fails e
      and e.message == "Only a thread that's answered can be marked as resolved."
    _ = answered(hana, 1, "In May.")
    let_screens_catch_up()
    tab.click("Mark as resolved")
    expect badges(other) == ["Resolved"]
    _ = answered(hana, 1, "I meant June.")
    expect badges(other) == ["Answered"]
    expect other.texts(css(".answer .words"))
      == ["We're looking into it.", "In May.", "I meant June."]
    expect ann.send(Server.asking.resolve(1, [1, 2])) fails e and e.message == unseen
  })
}

const unseen = "There's an answer that your screen didn't show. Read it first."

test "resolving is stopped by an answer that's added or shown again while it's on its way"
    with scenarios, test_tabs {
  play(() => {
    (ann, hana, mo) = (joined("ann"), in_office("hana"), joined("mo", :moderator))
    hidden = answered(hana, asked(ann))
    mo.send(Server.moderation.set_answer_hidden(hidden, true))
    _ = answered(hana, 1)
    tab = ann.open_tab("/threads/1")
    tab.set_network(:late_request(3s))
    tab.click("Mark as resolved")
    if each(true, false) {
      _ = answered(hana, 1)
    } else {
      mo.send(Server.moderation.set_answer_hidden(hidden, false))
    }

    tab.set_network(:ok)
    expect badges(tab) == ["Answered"] and tab.screen().contains(unseen)
    let_screens_catch_up()
    tab.click("Mark as resolved")
    expect badges(tab) == ["Resolved"]
  })
}

test "an answer that races a resolution is never buried by it" with scenarios {
  play(() => {
    (ann, hana) = (joined("ann"), in_office("hana"))
    _ = answered(hana, asked(ann))
    first = each(0, 1)
    _ = tasks.map_index(2, i => if i == first {
      ann.post_call(Server.asking.resolve(1, [1]))
    } else {
      hana.post_call(Server.answering.answer(1, "A correction."))
    })

    expect status_in(ann, 1) == :answered
  })
}

test "nobody but its starter asks or resolves, and the log names none of them" with scenarios {
  play(() => {
    ((ann, ann_id), (bo, bo_id), hana) = (invited("ann"), invited("bo"), in_office("hana"))
    (admin, since) = (signed_in("admin"), checkpoint())
    _ = replied(bo, thread_of(started(ann, "Pay")))
    _ = answered(hana, 1)
    for other in [hana, bo, admin] {
      expect other.send(Server.asking.ask(1)) fails e and e.kind is :forbidden
      expect other.send(Server.asking.resolve(1, [1])) fails e and e.kind is :forbidden
    }

    ann.send(Server.asking.resolve(1, [1]))
    ann.send(Server.asking.ask(1))
    wait(1m)
    expect not since.was_logged(ann_id) and not since.was_logged(bo_id)
  })
}

test "someone who is paused still answers, asks and resolves" with scenarios {
  play(() => {
    (hana, mo) = (in_office("hana"), joined("mo", :moderator))
    _ = asked(hana)
    for title in ["A", "B", "C"] { _ = struck(mo, started(hana, title)) }
    expect is_paused(hana)
    _ = answered(hana, 1)
    hana.send(Server.asking.resolve(1, [1]))
    expect status_in(mo, 1) == :resolved
    hana.send(Server.asking.ask(1))
    expect status_in(mo, 1) is some(:awaiting(_))
  })
}

test "asking later is kept to the hour, and neither that nor resolving makes a thread active"
    with scenarios, test_tabs {
  play(() => {
    (ann, hana) = (joined("ann"), in_office("hana"))
    _ = started(ann, "Pay")
    _ = answered(hana, started(ann, "Desks").0)
    before = listed(ann).map(it => it.active_hour)
    expect status_in(ann, 1) is none
    move_clock(107m)
    ann.open_tab("/threads/1").click("Ask for an answer")
    ann.send(Server.asking.resolve(2, [1]))
    expect status_in(ann, 1) is some(:awaiting(since)) and "{since}" == "2027-03-01T10:00:00.000Z"
    expect listed(ann).map(it => it.active_hour) == before
  })
}

test "a thread has no status while its opening post is gone, but keeps its answers"
    with scenarios, test_tabs {
  play(() => {
    (ann, bo, hana, mo) = (joined("ann"), joined("bo"), in_office("hana"), joined("mo", :moderator))
    reply = replied(bo, thread_of(started(ann, "Pay")))
    _ = answered(hana, 1)
    ann.send(Server.asking.ask(1))
    tab = bo.open_tab("/threads/1")
    mo.send(Server.moderation.set_hidden((1, 1), true))
    expect badges(tab).is_empty() and tab.texts(css(".answer .words")) == ["We're looking into it."]
    gone = "This thread's opening post is no longer shown."
    expect answered(hana, 1) fails e and e.message == gone
    expect ann.send(Server.asking.ask(1)) fails e and e.message == gone
    expect ann.send(Server.asking.resolve(1, [1])) fails e and e.message == gone

    mo.send(Server.moderation.set_hidden((1, 1), false))
    expect badges(tab) == [since_first]
    ann.send(Server.posting.withdraw((1, 1)))
    bo.send(Server.posting.withdraw(reply))
    expect badges(tab).is_empty()
    for search in ["", "looking"] { expect listed(bo, search).is_empty() }
  })
}

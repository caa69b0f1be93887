import test_tabs { BrowserTab, css }
import server/scenarios { move_clock, wait }
import ./main { play }
import ./moderation { ruled, struck }
import ./my_strikes { contested }
import ./people { joined }
import ./posting { replied, started }
import ./desk

test "a report reaches the moderators, who can dismiss it" with scenarios, test_tabs {
  play(() => {
    id = started(joined("ann"), "Pay")
    tab = joined("bo").open_tab("/threads/1")
    tab.click("More for post 1")
    tab.click("Report…")
    tab.click("Unmasking")
    tab.click("Send report")
    tab.click("More for post 1")
    expect tab.is_disabled("You've reported this")
    for name in ["cy", "di"] { joined(name).send(Server.reports.send(id, :attack)) }

    queue = joined("mo", :moderator).open_tab("/moderation")
    expect queue.texts(css(".reports .badge"))
      == ["Personal attack: 2 reports", "Unmasking: 1 report"]
    queue.click("Dismiss reports")
    expect queue.is_visible("Nothing is waiting for a moderator.")
  })
}

test "a strike answers a post's reports, and a post is only in the queue once" with scenarios {
  play(() => {
    (ann, mo) = (joined("ann"), joined("mo", :moderator))
    id = started(ann, "Pay")
    joined("bo").send(Server.reports.send(id, :attack))
    _ = struck(mo, id)
    expect mo.send(Server.desk.waiting()).is_empty()
    joined("cy").send(Server.reports.send(contested(ann, id), :attack))
    expect mo.send(Server.desk.waiting()).size == 1
  })
}

fn begin_strike(queue: BrowserTab) {
  queue.click("Give a strike…")
  queue.click("Personal attack")
  queue.type("Reason, which the writer will read", "Rude.")
}

test "a report that comes while a strike is being written waits for a reason that names its rule"
    with scenarios, test_tabs {
  play(() => {
    (ann, mo, mi) = (joined("ann"), joined("mo", :moderator), joined("mi", :moderator))
    id = started(ann, "Pay")
    joined("bo").send(Server.reports.send(id, :attack))
    queue = mo.open_tab("/moderation")
    begin_strike(queue)
    joined("cy").send(Server.reports.send(id, :unmasking))
    queue.click("Give strike")
    expect queue.texts(css(".reports .badge")) == ["Unmasking: 1 report"]
    expect not queue.is_visible("Give strike")

    mi.send(Server.moderation.give_strike(id, :unmasking, "No guessing."))
    wait(3s)
    expect queue.is_visible("Nothing is waiting for a moderator.")
    expect ann.send(Server.my_strikes.record()).strikes.size == 1
  })
}

test "a report for another rule outlasts a strike and its lift, until it's dismissed"
    with scenarios, test_tabs {
  play(() => {
    (mo, mi) = (joined("mo", :moderator), joined("mi", :moderator))
    id = started(joined("ann"), "Pay")
    joined("bo").send(Server.reports.send(id, :harassment))
    queue = mo.open_tab("/moderation")
    ruled(mi, struck(mo, id), :lifted)
    wait(5s)
    expect queue.texts(css(".reports .badge")) == ["Harassment: 1 report"]
    queue.click("Dismiss reports")
    expect queue.is_visible("Nothing is waiting for a moderator.")
  })
}

test "a moderator can dismiss what their own strike left open, at the first press"
    with scenarios, test_tabs {
  play(() => {
    id = started(joined("ann"), "Pay")
    joined("bo").send(Server.reports.send(id, :attack))
    joined("cy").send(Server.reports.send(id, :unmasking))
    queue = joined("mo", :moderator).open_tab("/moderation")
    begin_strike(queue)
    queue.click("Give strike")
    wait(3s)
    queue.click("Dismiss reports")
    expect queue.is_visible("Nothing is waiting for a moderator.")
  })
}

test "each person reports once, and only another moderator dismisses what they've read"
    with scenarios {
  play(() => {
    (bo, mo, mi) = (joined("bo"), joined("mo", :moderator), joined("mi", :moderator))
    id = started(mi, "Pay")
    (report, dismissal) =
      (Server.reports.send(id, :attack), Server.reports.dismiss(id, Seen.of([:attack])))
    bo.send(report)
    expect bo.send(report) fails e and e.message == "You've already reported this post."
    expect mi.send(report) fails e and e.message == "That's your own post."
    expect bo.send(dismissal) fails e and e.kind is :forbidden
    expect mi.send(dismissal) fails e and e.kind is :forbidden
    joined("cy").send(report)
    expect mo.send(dismissal) fails e and e.code == "changed_elsewhere"
  })
}

test "a person gets 50 reports a day" with scenarios {
  play(() => {
    (ann, bo) = (joined("ann"), joined("bo"))
    id = started(ann, "Pay")
    for _ in 0..50 { bo.send(Server.reports.send(replied(ann, id), :disruption)) }
    report = Server.reports.send(id, :disruption)
    expect bo.send(report) fails e
      and e.message == "You've reached the limit of 50 reports in a day."
    _ = replied(bo, id)
    move_clock(15h)
    bo.send(report)
  })
}

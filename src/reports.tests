import test_tabs { BrowserTab, css }
import server/scenarios { move_clock, wait }
import ../share/post_ids { thread_of }
import ./desk
import ./discussion
import ./helpers {
  answered, contested, in_office, joined, let_screens_catch_up, replied, ruled, started, struck,
}
import ./main { play }
import ./moderation
import ./my_strikes

fn report_by_form(tab: BrowserTab, menu: Str, ground: Str) {
  tab.click(menu)
  tab.click("Report…")
  tab.click(ground)
  tab.click("Send report")
}

test "a report reaches the moderators, who can dismiss it" with scenarios, test_tabs {
  play(() => {
    id = started(joined("ann"), "Pay")
    tab = joined("bo").open_tab("/threads/1")
    report_by_form(tab, "More for post 1", "Unmasking")
    tab.click("More for post 1")
    expect tab.is_disabled("You've reported this")
    for name in ["cy", "di"] { joined(name).send(Server.reports.send(id, :attack)) }

    queue = joined("mo", :moderator).open_tab("/moderation")
    expect queue.texts(css(".reports .badge"))
      == ["Personal attack: 2 reports", "Unmasking: 1 report"]
    queue.click("Dismiss reports")
    expect queue.is_visible("Nothing is waiting for a moderator.")
  })
}

test "a strike closes a post's reports, and a post is only in the queue once" with scenarios {
  play(() => {
    (ann, mo) = (joined("ann"), joined("mo", :moderator))
    id = started(ann, "Pay")
    joined("bo").send(Server.reports.send(id, :attack))
    _ = struck(mo, id)
    expect mo.send(Server.desk.waiting()).is_empty()
    joined("cy").send(Server.reports.send(contested(ann, id), :attack))
    expect mo.send(Server.desk.waiting()).size == 1
  })
}

fn begin_strike(queue: BrowserTab) {
  queue.click("Give a strike…")
  queue.click("Personal attack")
  queue.type("Reason, which the writer will read", "Rude.")
}

test "a report that comes while a strike is being written waits for a reason that names its rule"
    with scenarios, test_tabs {
  play(() => {
    (ann, mo, mi) = (joined("ann"), joined("mo", :moderator), joined("mi", :moderator))
    id = started(ann, "Pay")
    joined("bo").send(Server.reports.send(id, :attack))
    queue = mo.open_tab("/moderation")
    begin_strike(queue)
    joined("cy").send(Server.reports.send(id, :unmasking))
    queue.click("Give strike")
    expect queue.texts(css(".reports .badge")) == ["Unmasking: 1 report"]
    expect not queue.is_visible("Give strike")

    mi.send(Server.moderation.give_strike(id, :unmasking, "No guessing."))
    let_screens_catch_up()
    expect queue.is_visible("Nothing is waiting for a moderator.")
    expect ann.send(Server.my_strikes.record()).strikes.size == 1
  })
}

test "a report for another rule outlasts a strike and its lift, until it's dismissed"
    with scenarios, test_tabs {
  play(() => {
    (mo, mi) = (joined("mo", :moderator), joined("mi", :moderator))
    id = started(joined("ann"), "Pay")
    joined("bo").send(Server.reports.send(id, :harassment))
    queue = mo.open_tab("/moderation")
    ruled(mi, struck(mo, id), :lifted)
    wait(5s)
    expect queue.texts(css(".reports .badge")) == ["Harassment: 1 report"]
    queue.click("Dismiss reports")
    expect queue.is_visible("Nothing is waiting for a moderator.")
  })
}

test "a moderator can dismiss what their own strike left open, at the first press"
    with scenarios, test_tabs {
  play(() => {
    id = started(joined("ann"), "Pay")
    joined("bo").send(Server.reports.send(id, :attack))
    joined("cy").send(Server.reports.send(id, :unmasking))
    queue = joined("mo", :moderator).open_tab("/moderation")
    begin_strike(queue)
    queue.click("Give strike")
    let_screens_catch_up()
    queue.click("Dismiss reports")
    expect queue.is_visible("Nothing is waiting for a moderator.")
  })
}

test "each person reports once, and only another moderator dismisses what they've read"
    with scenarios {
  play(() => {
    (bo, mo, mi) = (joined("bo"), joined("mo", :moderator), joined("mi", :moderator))
    id = started(mi, "Pay")
    (report, dismissal) =
      (Server.reports.send(id, :attack), Server.reports.dismiss(id, Seen.of([:attack])))
    bo.send(report)
    expect bo.send(report) fails e and e.message == "You've already reported this post."
    expect mi.send(report) fails e and e.message == "That's your own post."
    expect bo.send(dismissal) fails e and e.kind is :forbidden
    expect mi.send(dismissal) fails e and e.kind is :forbidden
    joined("cy").send(report)
    expect mo.send(dismissal) fails e and e.code == "changed_elsewhere"
  })
}

test "a person gets 50 reports a day" with scenarios {
  play(() => {
    (ann, bo) = (joined("ann"), joined("bo"))
    id = started(ann, "Pay")
    for _ in 0..50 {
      bo.send(Server.reports.send(replied(ann, thread_of(id)), :disruption))
    }

    report = Server.reports.send(id, :disruption)
    expect bo.send(report) fails e
      and e.message == "You've reached the limit of 50 reports in a day."
    _ = replied(bo, thread_of(id))
    move_clock(15h)
    bo.send(report)
  })
}

test "reports of posts and of answers share the day's 50" with scenarios {
  play(() => {
    (hana, bo) = (in_office("hana"), joined("bo"))
    id = started(hana, "Pay")
    for _ in 0..49 {
      bo.send(Server.reports.send(replied(hana, thread_of(id)), :disruption))
    }

    bo.send(Server.reports.send_for_answer(answered(hana, 1), :disruption))
    limit = "You've reached the limit of 50 reports in a day."
    expect bo.send(Server.reports.send(id, :disruption)) fails e and e.message == limit
    report = Server.reports.send_for_answer(answered(hana, 1), :disruption)
    expect bo.send(report) fails e and e.message == limit
    move_clock(15h)
    bo.send(report)
  })
}

test "a reported answer waits for a moderator who didn't write it, even once it's hidden"
    with scenarios, test_tabs {
  play(() => {
    (ann, bo, mo, mi) =
      (joined("ann"), joined("bo"), in_office("mo", :moderator), joined("mi", :moderator))
    _ = started(ann, "Pay")
    id = answered(mo, 1, "Ask the zebra.")
    tab = bo.open_tab("/threads/1")
    report_by_form(tab, "More for answer 1", "Unmasking")
    report = Server.reports.send_for_answer(id, :attack)
    expect bo.send(report) fails e and e.message == "You've already reported this answer."
    expect mo.send(report) fails e and e.message == "That's your own answer."
    for other in [copy mo, copy bo] {
      expect other.send(Server.moderation.set_answer_hidden(id, true)) fails e
        and e.kind is :forbidden
      expect other.send(Server.reports.dismiss_for_answer(id, Seen.of([:unmasking]))) fails e
        and e.kind is :forbidden
    }

    expect mi.send(Server.reports.dismiss_for_answer(id, Seen.of([]))) fails e
      and e.code == "changed_elsewhere"
    queue = mi.open_tab("/moderation")
    expect queue.is_visible("Waiting (1)") and queue.texts(css("nav .count")) == ["1"]
    expect not queue.is_visible("Give a strike…") and mi.send(Server.desk.waiting()).is_empty()
    queue.click("Hide answer")
    let_screens_catch_up()
    expect tab.texts(css(".answer")) == ["An answer was hidden by a moderator."]
    for member in [copy ann, copy bo] {
      sent = member.post_call(Server.discussion.read(1))
      expect not ["zebra", "mo@", "Head of"].any(word => sent.contains(word))
      expect member.send(Server.desk.answer_case(id)) fails e and e.kind is :forbidden
      expect member.send(report) fails e and e.message == "That answer is no longer shown."
    }

    expect queue.texts(css(".reports .badge")) == ["Unmasking: 1 report"]
    queue.click("Dismiss reports")
    expect queue.is_visible("Nothing is waiting for a moderator.")
    queue.visit("/threads/1")
    queue.click("Open in moderation")
    queue.click("Show answer again")
    let_screens_catch_up()
    expect tab.texts(css(".answer .words")) == ["Ask the zebra."]
  })
}

test "a post and an answer that have the same number are reported and dismissed apart"
    with scenarios, test_tabs {
  play(() => {
    (ann, cy, mo) = (joined("ann"), joined("cy"), joined("mo", :moderator))
    for title in ["Pay", "Desks"] { _ = started(ann, title) }
    _ = answered(in_office("hana"), 1, "In May.")
    tab = cy.open_tab("/threads/1")
    report_by_form(tab, "More for answer 1", "Unmasking")
    tab.click("More for answer 1")
    expect tab.is_disabled("You've reported this")
    tab.press("escape")
    tab.click("More for post 1")
    expect tab.is_enabled("Report…")
    tab.press("escape")
    report_by_form(tab, "More for post 1", "Personal attack")
    report_by_form(cy.open_tab("/threads/2"), "More for post 1", "Personal attack")

    queue = mo.open_tab("/moderation")
    on_a_post = "Personal attack: 1 report"
    expect queue.is_visible("Waiting (3)") and queue.texts(css("nav .count")) == ["3"]
    expect queue.texts(css("article .words")) == ["Is it just me?", "Is it just me?", "In May."]
    expect queue.texts(css(".reports .badge")) == [on_a_post, on_a_post, "Unmasking: 1 report"]

    queue.click(css(".answer button", text: "Dismiss reports"))
    expect queue.is_visible("Waiting (2)") and queue.texts(css(".byline a")) == ["Pay", "Desks"]
    expect queue.texts(css(".reports .badge")) == [on_a_post, on_a_post]
  })
}

test "the first report to come onto an open case doesn't stop a dismissal, but a later one does"
    with scenarios, test_tabs {
  play(() => {
    _ = answered(in_office("hana"), thread_of(started(joined("ann"), "Pay")))
    (address, report) = each(
      ("/moderation/1/1", Server.reports.send((1, 1), :attack)),
      ("/moderation/1/answers/1", Server.reports.send_for_answer((1, 1), :attack)),
    )
    tab = joined("mo", :moderator).open_tab(address)
    for name in ["bo", "cy"] {
      joined(name).send(report)
      let_screens_catch_up()
      tab.click("Dismiss reports")
      expect tab.is_visible("Personal attack: 1 report") == (name == "cy")
    }

    expect tab.has_text(css("body"), "changed since")
    tab.click("Dismiss reports")
    expect tab.count(css(".reports")) == 0
  })
}

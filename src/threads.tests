import test_tabs { css }
import server/scenarios { anonymous, move_clock, wait }
import ../share/post_ids { thread_of }
import ./agreeing
import ./asking
import ./helpers { alias_on, answered, asked, badges, in_office, joined, listed, replied, started }
import ./main { play }
import ./moderation
import ./posting

test "a new forum is empty, and a visitor can't look" with scenarios, test_tabs {
  play(() => {
    expect joined("ann").open_tab("/").is_visible("Nobody has said anything yet.")
    expect listed(anonymous()) fails e and e.kind is :signed_out
  })
}

test "the list shows who started each thread and its replies, by latest activity or by age"
    with scenarios, test_tabs {
  play(() => {
    (ann, bo) = (joined("ann"), joined("bo"))
    (pay, desks) = (started(ann, "Raises", "Frozen?"), started(bo, "Desks", "Too few."))
    wait(1h)
    for writer in [copy bo, copy ann, copy bo] { _ = replied(writer, thread_of(pay)) }

    tab = bo.open_tab("/")
    expect tab.texts(css(".rows h2")) == ["Raises", "Desks"]
    expect tab.texts(css(".excerpt")) == ["Frozen?", "Too few."]
    expect tab.texts(css(".alias")) == [alias_on(bo, pay), alias_on(bo, desks)]
    expect tab.texts(css(".replies")) == ["3 replies", "0 replies"]
    expect tab.attribute(css("li:first-child .crowd"), "aria-label") == "2 voices"
    tab.click("Newest")
    expect tab.texts(css(".rows h2")) == ["Desks", "Raises"]
  })
}

test "a search needs every word, in the title or any post, and a topic narrows it"
    with scenarios, test_tabs {
  play(() => {
    ann = joined("ann")
    _ = replied(ann, thread_of(started(ann, "Café prices")), "Lunch has doubled.")
    _ = ann.send(Server.posting.start("No time for lunch", :workload, "Meetings."))

    tab = ann.open_tab("/")
    tab.type("Search", "DOUBLED cafe")
    expect tab.texts(css(".rows h2")) == ["Café prices"]
    tab.type("Search", "lunch")
    expect tab.texts(css(".rows h2")) == ["No time for lunch", "Café prices"]
    tab.click("Workload")
    expect tab.texts(css(".rows h2")) == ["No time for lunch"]
    tab.type("Search", "lunch doubled")
    expect tab.is_visible("No thread matches. You could start it.")
  })
}

test "the second page starts where the first one ends" with scenarios, test_tabs {
  play(() => {
    ann = joined("ann")
    for number in 1..=22 { _ = started(ann, "{number}") }
    tab = ann.open_tab("/")
    expect tab.texts(css(".rows h2")) == List.filled_by(20, i => "{22 - i}")
    tab.click("Next page")
    expect tab.texts(css(".rows h2")) == ["2", "1"]
    expect ann.send(Server.threads.list(none, "", :newest, 99)).page == 2
    expect ann.send(Server.threads.list(none, "", :newest, -5)).page == 1
  })
}

test "a hidden post isn't in the list, and can't be found by searching" with scenarios {
  play(() => {
    ann = joined("ann")
    id = started(ann, "About Sam", "Sam is leaving.")
    _ = replied(ann, thread_of(id))
    joined("mo", :moderator).send(Server.moderation.set_hidden(id, true))
    rows = listed(ann)
    expect rows[0].title == "Untitled thread" and rows[0].excerpt == ""
    expect listed(ann, "sam").is_empty()
  })
}

test "a busy thread shows five masks, and counts the rest" with scenarios, test_tabs {
  play(() => {
    ann = joined("ann")
    id = started(ann, "Pay")
    for name in ["bo", "cy", "di", "ed", "flo", "gus"] { _ = replied(joined(name), thread_of(id)) }
    tab = ann.open_tab("/")
    expect tab.count(css(".rows .mask")) == 5 and tab.texts(css(".crowd small")) == ["+2"]
  })
}

test "the list shows each status without a reload, and counts the threads that await an answer"
    with scenarios, test_tabs {
  play(() => {
    (ann, bo, hana, mo) = (joined("ann"), joined("bo"), in_office("hana"), joined("mo", :moderator))
    _ = replied(bo, asked(ann))
    move_clock(24h)
    ann.send(Server.asking.ask(1))
    (tab, masks) = (bo.open_tab("/"), bo.open_tab("/masks"))
    expect badges(tab) == ["Awaiting answer since Mar 1, 2027"] and badges(masks) == badges(tab)
    expect tab.is_visible("1 thread is awaiting an answer")
    mo.send(Server.moderation.set_hidden((1, 1), true))
    expect badges(tab).is_empty() and tab.is_visible("0 threads are awaiting an answer")
    mo.send(Server.moderation.set_hidden((1, 1), false))

    _ = answered(hana, 1)
    expect badges(tab) == ["Answered"] and badges(masks) == ["Answered"]
    expect tab.is_visible("0 threads are awaiting an answer")
    expect tab.texts(css(".replies")) == ["1 reply"]
    expect tab.attribute(css(".crowd"), "aria-label") == "2 voices"
  })
}

test "a status narrows the list, together with a topic, a search and an order"
    with scenarios, test_tabs {
  play(() => {
    (ann, hana) = (joined("ann"), in_office("hana"))
    (three, one) = (asked(ann, "Three"), asked(ann, "One"))
    for name in ["bo", "cy", "di"] { joined(name).send(Server.agreeing.set((three, 1), true)) }
    hana.send(Server.agreeing.set((one, 1), true))
    _ = ann.send(Server.posting.start("Culture", :culture, "Is it just me?", true))
    _ = answered(hana, started(ann, "Unasked").0)
    _ = started(ann, "Plain")

    tab = ann.open_tab("/")
    expect tab.count(css(".rows h2")) == 5
    for label in ["Awaiting answer", "Pay", "Most agreed"] { tab.click(label) }
    expect tab.texts(css(".rows h2")) == ["Three", "One"]
    tab.type("Search", "one")
    expect tab.texts(css(".rows h2")) == ["One"]
    expect tab.is_visible("3 threads are awaiting an answer")
    tab.type("Search", "")
    for label in ["All topics", "Answered"] { tab.click(label) }
    expect tab.texts(css(".rows h2")) == ["Unasked"]
    tab.click("Resolved")
    expect tab.is_visible("No thread matches. You could start it.")
    tab.click("Any status")
    expect tab.count(css(".rows h2")) == 5
  })
}

test "an answer's words are found, and it gives the status, only while it isn't hidden"
    with scenarios, test_tabs {
  play(() => {
    (ann, mo, mi) = (joined("ann"), in_office("mo", :moderator), joined("mi", :moderator))
    _ = asked(ann)
    move_clock(24h)
    id = answered(mo, 1, "Ask the zebra.")
    (all, found) = (ann.open_tab("/"), ann.open_tab("/?search=zebra+pay"))
    expect badges(found) == ["Answered"]
    mi.send(Server.moderation.set_answer_hidden(id, true))
    expect badges(all) == ["Awaiting answer since Mar 1, 2027"]
    expect found.is_visible("No thread matches. You could start it.")
    mi.send(Server.moderation.set_answer_hidden(id, false))
    expect badges(all) == ["Answered"] and badges(found) == ["Answered"]
  })
}

test "a search finds an answer by its words, but not by its address or office" with scenarios {
  play(() => {
    ann = joined("ann")
    _ = answered(in_office("hana"), thread_of(started(ann, "Pay")), "In May.")
    for search in ["may", "pay may"] { expect listed(ann, search).map(it => it.title) == ["Pay"] }
    for search in ["hana", "people"] { expect listed(ann, search).is_empty() }
  })
}

import tasks
import test_tabs { BrowserTab, css }
import server/scenarios { TestClient, checkpoint, kill, move_clock, start, wait }
import ../share/post_ids { thread_of }
import ./discussion
import ./helpers {
  answered, id_of, in_office, invited, joined, let_screens_catch_up, listed, replied, signed_in,
  started,
}
import ./main { play }
import ./moderation
import ./my_masks
import ./people
import ./roles { Role }

const no_office = "Only someone who holds an office can answer for the company."

fn begin_answer(tab: BrowserTab, text: Str) {
  tab.click("Answer for the company…")
  tab.type("Your answer", text)
}

test "an answer stands below the opening post, signed, and isn't a post" with scenarios, test_tabs {
  play(() => {
    (ann, bo, hana) = (joined("ann"), joined("bo"), in_office("hana"))
    _ = replied(bo, thread_of(started(ann, "Pay", "Frozen?")))
    (reader, tab) = (bo.open_tab("/threads/1"), hana.open_tab("/threads/1"))
    expect not reader.is_visible("Answer for the company…")
    expect not tab.screen().contains("hana@") and not tab.is_visible("Your answer")

    begin_answer(tab, "Until May.")
    expect tab.texts(css(".signer"))
      == ["No mask here. This will be signed hana@example.com, Head of People."]
    tab.click("Sign and answer")
    expect not tab.is_visible("Your answer") and tab.is_visible("You have no mask here yet")
    _ = answered(hana, 1, "I meant June.")
    let_screens_catch_up()
    expect reader.texts(css(".words")) == ["Frozen?", "Until May.", "I meant June.", "Me too."]
    expect reader.texts(css("#answer-1 .signature > *")) == ["Head of People", "hana@example.com"]
    expect reader.texts(css(".answer time")) == ["today", "today"]
    expect reader.count(css(".post")) == 2 and reader.count(css(".voices li")) == 2
    expect hana.send(Server.my_masks.list()).is_empty()

    // She can still take part under an alias.
    expect replied(hana, 1) == (1, 3)
  })
}

test "only an office-holder answers, whatever their role, and the log doesn't say who tried"
    with scenarios {
  play(() => {
    (bo, bo_id) = invited("bo", each(Role.all))
    (hana, _) = (in_office("hana"), started(bo, "Pay"))
    since = checkpoint()
    expect answered(bo, 1) fails e and e.message == no_office
    expect answered(hana, 2) fails e and e.message == "There's no such thread."
    wait(1m)
    expect not since.was_logged(bo_id)
  })
}

test "an answer keeps the address and the office that it was signed with"
    with scenarios, test_tabs {
  play(() => {
    (ann, hana, admin) = (joined("ann"), in_office("hana"), signed_in("admin"))
    (_, id) = (started(ann, "Pay"), id_of(admin, "hana"))
    _ = answered(hana, 1)
    admin.send(Server.people.set_office(id, "Chief of Staff"))
    _ = answered(hana, 1)

    tab = hana.open_tab("/threads/1")
    begin_answer(tab, "One more thing.")
    admin.send(Server.people.set_office(id, none))
    let_screens_catch_up()
    tab.click("Sign and answer")
    expect tab.is_visible(no_office) and tab.value("Your answer") == "One more thing."

    admin.send(Server.people.set_disabled(id, true))
    kill()
    start([])
    expect ann.open_tab("/threads/1").texts(css(".signature > *"))
      == ["Head of People", "hana@example.com", "Chief of Staff", "hana@example.com"]
  })
}

test "a thread takes 20 answers, even from people who race, and a refused one stays in its form"
    with scenarios, test_tabs {
  play(() => {
    holders = [in_office("hana"), in_office("ivo")]
    for title in ["Pay", "Desks"] { _ = started(holders[0], title) }
    for _ in 0..18 { _ = answered(holders[0], 1) }
    tab = holders[0].open_tab("/threads/1")
    begin_answer(tab, "One more thing.")
    at_once = tasks.map_index(4, i => holders[i % 2].post_call(Server.answering.answer(1, "Yes.")))
    expect at_once.map(it => it.status()).sorted() == [200, 200, 403, 403]

    let_screens_catch_up()
    tab.click("Sign and answer")
    expect tab.is_visible("This thread has 20 answers already.")
    expect tab.value("Your answer") == "One more thing."
    expect answered(holders[0], 2) == (2, 1)
  })
}

test "an answer makes its thread active, and its time is only kept to the hour" with scenarios {
  play(() => {
    hana = in_office("hana")
    for title in ["Pay", "Desks"] { _ = started(hana, title) }
    move_clock(107m)
    _ = answered(hana, 1)
    hour = hana.send(Server.discussion.read(1)).answers[0].signed?.hour else panic("it's shown")
    expect "{hour}" == "2027-03-01T10:00:00.000Z"
    first = listed(hana)[0]
    expect (first.title, first.active_hour, first.replies) == ("Pay", hour, 0)
  })
}

test "hiding an answer makes room for another, and it can be shown again past 20"
    with scenarios, test_tabs {
  play(() => {
    (hana, mo) = (in_office("hana"), joined("mo", :moderator))
    _ = started(hana, "Pay")
    for _ in 0..20 { _ = answered(hana, 1) }
    tab = mo.open_tab("/threads/1")
    tab.click("More for answer 7")
    tab.click("Hide answer")
    expect answered(hana, 1) == (1, 21)
    mo.send(Server.moderation.set_answer_hidden((1, 7), false))
    let_screens_catch_up()
    expect tab.count(css(".signature")) == 21
    expect answered(hana, 1) fails e and e.message == "This thread has 20 answers already."
  })
}

test "a thread's screen doesn't show which office-holder wrote an answer"
    with scenarios, test_tabs {
  play(() => {
    role = each(Role.member, Role.moderator)
    holders = [in_office("hana", role), in_office("ivo", role)]
    _ = started(joined("ann"), "Pay")
    _ = answered(holders[0], 1)
    screens = holders.map(holder => {
      tab = holder.open_tab("/threads/1")
      tab.click("More for answer 1")
      tab.screen()
    })

    expect screens[0] == screens[1]
  })
}

test "the guide explains answers and each status" with scenarios, test_tabs {
  play(() => {
    guide = joined("ann").open_tab("/guide").screen()
    for words in [
      "An alias never speaks for the company",
      "Awaiting answer",
      "Answered",
      "Resolved",
    ] {
      expect guide.contains(words)
    }
  })
}

// Each thread's title and last activity, in the order of "Active". Ann's own masks have to agree.
fn activity(ann: TestClient) -> List<Text> {
  rows = listed(ann)
  for mine in ann.send(Server.my_masks.list()) {
    expect rows.first_where(it => it.id == mine.thread)?.active_hour == mine.active_hour
  }

  rows.map(it => "{it.title} {it.active_hour}")
}

test "a thread is only dated by an answer while that's shown" with scenarios, test_tabs {
  play(() => {
    (ann, bo, hana, mo) = (joined("ann"), joined("bo"), in_office("hana"), joined("mo", :moderator))
    _ = (started(ann, "Pay"), started(bo, "Desks"))
    move_clock(53h)
    id = answered(hana, 1)
    while_shown: List<Text> = ["Pay 2027-03-03T14:00:00.000Z", "Desks 2027-03-01T09:00:00.000Z"]
    expect activity(ann) == while_shown

    move_clock(3h)
    mo.send(Server.moderation.set_answer_hidden(id, true))
    expect activity(ann) == ["Desks 2027-03-01T09:00:00.000Z", "Pay 2027-03-01T09:00:00.000Z"]
    tab = ann.open_tab("/")
    expect tab.texts(css(".rows h2")) == ["Desks", "Pay"]
    expect tab.texts(css(".rows time")) == ["2 days ago", "2 days ago"]
    tab.close()

    move_clock(24h)
    mo.send(Server.moderation.set_answer_hidden(id, false))
    expect activity(ann) == while_shown
  })
}

test "without its latest answer, a thread is dated by its latest post, even a hidden one"
    with scenarios {
  play(() => {
    (ann, hana, mo) = (joined("ann"), in_office("hana"), joined("mo", :moderator))
    pay = started(ann, "Pay")
    move_clock(25h)
    first = answered(hana, 1)
    move_clock(25h)
    reply = replied(ann, thread_of(pay))
    move_clock(25h)
    second = answered(hana, 1)
    expect activity(ann) == ["Pay 2027-03-04T12:00:00.000Z"]

    mo.send(Server.moderation.set_answer_hidden(second, true))
    expect activity(ann) == ["Pay 2027-03-03T11:00:00.000Z"]
    mo.send(Server.moderation.set_answer_hidden(first, true))
    mo.send(Server.moderation.set_hidden(reply, true))
    expect activity(ann) == ["Pay 2027-03-03T11:00:00.000Z"]
  })
}

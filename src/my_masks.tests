import test_tabs { BrowserTab, css }
import server/scenarios { kill, start, wait }
import ../share/post_ids { thread_of }
import ./asking
import ./helpers {
  alias_on, answered, asked, in_office, joined, let_screens_catch_up, replied, started,
}
import ./main { play }
import ./moderation
import ./posting

test "a person sees their own masks, and how many have replied since" with scenarios, test_tabs {
  play(() => {
    (ann, bo) = (joined("ann"), joined("bo"))
    pay = started(ann, "Pay")
    desks = replied(ann, thread_of(started(bo, "Desks")))
    _ = started(bo, "Lunch")
    wait(1h)
    for writer in [copy bo, copy ann, copy bo, copy bo] { _ = replied(writer, thread_of(pay)) }
    bo.send(Server.posting.withdraw(replied(bo, thread_of(pay))))

    tab = ann.open_tab("/masks")
    expect tab.texts(css(".alias")) == [alias_on(bo, pay), alias_on(bo, desks)]
    expect tab.texts(css(".mask-wall a")) == ["Pay", "Desks"]
    expect tab.texts(css(".mask-wall small"))
      == ["2 posts of yours · active today", "1 post of yours · active today"]
    expect tab.texts(css(".mask-wall .badge")) == ["2 replies since yours"]
    expect joined("cy")
      .open_tab("/masks")
      .is_visible("You'll get a mask for each thread that you write in.")
  })
}

// The titles that have a dot on Your masks, once it has caught up. The bar has one if any does.
fn dotted(tab: BrowserTab) -> List<Text> {
  let_screens_catch_up()
  titles = tab.texts(css(".mask-wall li:has(.news) a"))
  expect tab.count(css("nav a[href='/masks'] .news")) == min(titles.size, 1)
  titles
}

test "only its starter has a dot for an answer, until they open the thread"
    with scenarios, test_tabs {
  play(() => {
    (ann, bo, hana) = (joined("ann"), joined("bo"), in_office("hana"))
    _ = replied(bo, asked(ann))
    _ = started(ann, "Desks")
    (anns, bos) = (ann.open_tab("/masks"), bo.open_tab("/masks"))
    expect dotted(anns).is_empty()
    for thread in [1, 2] { _ = answered(hana, thread) }
    expect dotted(anns) == ["Desks", "Pay"]
    expect dotted(bos).is_empty()
    lists = [copy ann, copy bo].map(it => it.open_tab("/").texts(css("main")))
    expect lists[0] == lists[1]
    expect bo.send(Server.asking.mark_read(1, [1])) fails e and e.kind is :forbidden

    others = [bos, hana.open_tab("/threads/1")]
    before = others.map(tab => tab.screen())
    anns.click("Pay")
    anns.visit("/masks")
    expect dotted(anns) == ["Desks"] and others.map(tab => tab.screen()) == before

    ann.open_tab("/threads/2").close()
    ann.send(Server.asking.resolve(1, [1]))
    kill()
    start([])
    anns.reload()
    expect dotted(anns).is_empty()
    _ = answered(hana, 1, "A correction.")
    expect dotted(anns) == ["Pay"]
  })
}

test "an answer that was hidden while its thread was on screen is still unread"
    with scenarios, test_tabs {
  play(() => {
    (ann, hana, mo) = (joined("ann"), in_office("hana"), joined("mo", :moderator))
    (id, masks) = (answered(hana, asked(ann)), ann.open_tab("/masks"))
    mo.send(Server.moderation.set_answer_hidden(id, true))
    expect dotted(masks).is_empty()
    _ = answered(hana, 1)
    ann.open_tab("/threads/1").close()
    expect dotted(masks).is_empty()
    mo.send(Server.moderation.set_answer_hidden(id, false))
    expect dotted(masks) == ["Pay"]

    // Its answers stay when the opening post goes, and can still be read.
    ann.send(Server.posting.withdraw((1, 1)))
    expect dotted(masks) == ["Untitled thread"]
    ann.open_tab("/threads/1").close()
    expect dotted(masks).is_empty()
  })
}

test "an answer is read as it comes onto an open thread, but not in a tab that's out of view"
    with scenarios, test_tabs {
  play(() => {
    (ann, hana) = (joined("ann"), in_office("hana"))
    ann.send(Server.asking.mark_read(asked(ann), [1, 2, 3]))
    (thread, masks) = (ann.open_tab("/threads/1"), ann.open_tab("/masks"))
    _ = answered(hana, 1)
    expect dotted(masks).is_empty()
    thread.hide()
    _ = answered(hana, 1)
    thread.reload()
    expect dotted(masks) == ["Pay"]
    thread.show()
    expect dotted(masks).is_empty()
  })
}

test "within an hour, Active has the newer thread first, and Your masks the one joined last"
    with scenarios, test_tabs {
  play(() => {
    (ann, bo) = (joined("ann"), joined("bo"))
    (pay, desks) = (thread_of(started(bo, "Pay")), thread_of(started(bo, "Desks")))
    _ = replied(ann, desks)
    for thread in [pay, desks] {
      _ = replied(ann, thread)
      expect ann.open_tab("/").texts(css(".rows h2")) == ["Desks", "Pay"]
      expect ann.open_tab("/masks").texts(css(".mask-wall a")) == ["Pay", "Desks"]
    }
  })
}

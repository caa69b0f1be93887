import test_tabs { css }
import server/scenarios { TestClient, becomes_true, wait }
import ../share/post_ids { thread_of }
import ./helpers {
  alias_on, contested, joined, let_screens_catch_up, post_as_seen, replied, ruled, started,
  strike_on, struck,
}
import ./main { play }
import ./moderation
import ./nav

test "a strike is contested once, by its writer, unless it has been lifted" with scenarios {
  play(() => {
    (ann, bo, mo) = (joined("ann"), joined("bo"), joined("mo", :moderator))
    (clean, rude, forgiven) =
      (started(ann, "A"), struck(mo, started(ann, "B")), struck(mo, started(ann, "C")))
    ruled(mo, forgiven, :lifted)
    for id in [clean, rude] {
      expect contested(bo, id) fails e and e.message == "That isn't your post."
    }

    expect contested(ann, clean) fails e and e.message == "That post has no strike."
    expect contested(ann, forgiven) fails e and e.message == "This strike has already been lifted."
    _ = contested(ann, rude)
    expect contested(ann, rude) fails e and e.message == "You've already contested this strike."
  })
}

test "contests that are held back reach the moderators apart, and within a day" with scenarios {
  play(() => {
    (ann, mo) = (joined("ann"), joined("mo", :moderator))
    posts = ["A", "B", "C", "D", "E"].map(title => started(ann, title))
    for id in posts { _ = contested(ann, struck(mo, id), hold_back: true) }
    var arrived_by_hour = List<Int>()
    for _ in 0..24 {
      wait(1h)
      arrived_by_hour.push(posts.count(id => strike_on(mo, id).contest is not none))
    }

    expect arrived_by_hour[0] == 0 and arrived_by_hour[23] == 5
    expect arrived_by_hour.any(count => 0 < count < 5)
  })
}

test "a moderator gives a strike, which its writer sees and other members don't"
    with scenarios, test_tabs {
  play(() => {
    (ann, bo) = (joined("ann"), joined("bo"))
    rude = replied(ann, thread_of(started(bo, "Pay")), "You fool.")
    desk = joined("mo", :moderator).open_tab("/threads/1")
    desk.click("More for post 2")
    desk.click("Give a strike…")
    desk.click("Harassment")
    desk.type("Reason, which the writer will read", "Leave them alone.")
    desk.click("Give strike")
    expect desk.texts(css("#post-2 .badge")) == ["Strike"]
    _ = struck(joined("mi", :moderator), rude, "And it's rude.")

    tab = ann.open_tab("/strikes")
    expect tab.is_visible("1 of 3 strikes") and tab.count(css(".pips .struck")) == 1
    expect tab.texts(css(".alias")) == [alias_on(ann, rude)]
      and tab.texts(css(".words")) == ["You fool."]
    expect tab.texts(css(".story strong"))
      == ["Strike: Harassment", "Another moderator: Personal attack"]
    expect tab.texts(css(".story p")) == ["Leave them alone.", "And it's rude."]
    expect post_as_seen(ann, rude).has_strike and not post_as_seen(bo, rude).has_strike
    expect bo.open_tab("/strikes").is_visible("None of your posts has ever had a strike.")
  })
}

test "a paused writer is told until when, and starts again from none" with scenarios, test_tabs {
  play(() => {
    (ann, mo) = (joined("ann"), joined("mo", :moderator))
    posts = ["A", "B", "C", "D"].map(title => started(ann, title))
    for id in posts[1..] {
      _ = struck(mo, id)
      wait(1s)
    }

    tab = ann.open_tab(each("/threads/1", "/new"))
    expect tab.is_disabled(css("form .primary"))
    tab.click("See why")
    expect tab.has_text(css(".tally"), "Your posting is paused until Mar 8, 2027, 9:00")
    expect tab.count(css(".pips .struck")) == 3
    tab.close()

    wait(168h)
    _ = struck(mo, posts[0])
    later = ann.open_tab("/strikes")
    expect later.is_visible("1 of 3 strikes")
    expect later.texts(css(".byline a")) == ["A", "D", "C", "B"]
    expect later.texts(css(".post .badge")) == ["Counts", "Served", "Served", "Served"]
  })
}

test "a reply that the third strike overtakes is refused, and what was typed stays"
    with scenarios, test_tabs {
  play(() => {
    (ann, mo) = (joined("ann"), joined("mo", :moderator))
    posts = ["A", "B", "C"].map(title => started(ann, title))
    tab = ann.open_tab("/threads/1")
    tab.type("Your reply", "One more thing")
    tab.set_network(:late_request(3s))
    tab.click("Post reply")
    for id in posts { _ = struck(mo, id) }
    wait(10s)
    expect tab.has_text(css("body"), "Your posting is paused after three strikes.")
    expect tab.count(css(".post")) == 1 and tab.value("Your reply") == "One more thing"
  })
}

test "a writer contests each strike under its own alias, and reads the ruling"
    with scenarios, test_tabs {
  play(() => {
    (ann, mo) = (joined("ann"), joined("mo", :moderator))
    (pay, desks) = (struck(mo, started(ann, "Pay")), struck(mo, started(ann, "Desks")))
    tab = ann.open_tab("/strikes")
    for id in [pay, desks] {
      tab.click("Contest as {alias_on(ann, id)}")
      expect tab.is_checked("Hold it back") == (id == desks)
      tab.type("Why is this strike wrong?", "It was fair comment.")
      tab.click("Send contest")
      expect tab.is_visible("Contested by {alias_on(ann, id)}")
    }

    expect strike_on(mo, pay).contest == "It was fair comment."
      and strike_on(mo, desks).contest is none
    expect tab.count(css(".held")) == 1 and tab.is_visible("2 of 3 strikes")
    ruled(mo, pay, :lifted)
    let_screens_catch_up()
    expect tab.is_visible("A moderator lifted the strike") and tab.is_visible("I've read it again.")
    expect tab.is_visible("1 of 3 strikes")
      and tab.texts(css(".post .badge")) == ["Counts", "Lifted"]
  })
}

test "a dot tells a writer of each strike and ruling, until they've looked"
    with scenarios, test_tabs {
  play(() => {
    (ann, mo) = (joined("ann"), joined("mo", :moderator))
    id = started(ann, "Pay")
    ann.send(Server.my_strikes.mark_read(99))
    tab = ann.open_tab("/")
    expect tab.count(css(".news")) == 0
    _ = struck(mo, id)
    wait(4s)
    tab.click(css(".news"))
    expect tab.address() == "/strikes" and becomes_true(3s, () => tab.count(css(".news")) == 0)
    tab.click("Threads")
    ruled(mo, id, :lifted)
    expect becomes_true(3s, () => tab.count(css(".news")) == 1)
  })
}

fn has_dot(client: TestClient) -> Bool { client.send(Server.nav.summary()).has_strike_news }

test "an added reason brings its writer the dot, but no second strike or contest"
    with scenarios, test_tabs {
  play(() => {
    (ann, bo, mo, mi) =
      (joined("ann"), joined("bo"), joined("mo", :moderator), joined("mi", :moderator))
    id = struck(mo, replied(bo, thread_of(started(ann, "Pay"))))
    (tab, contest) = (bo.open_tab("/strikes"), "Contest as {alias_on(bo, id)}")
    tab.click(contest)
    tab.type("Why is this strike wrong?", "It was fair comment.")
    tab.click("Send contest")
    tab.click("Threads")
    expect tab.count(css(".news")) == 0

    mi.send(Server.moderation.give_strike(id, :unmasking, "It hints at who wrote this."))
    expect becomes_true(3s, () => tab.count(css(".news")) == 1)
    expect [ann, mo, mi].all(it => not has_dot(it))
    tab.click(css(".news"))
    expect becomes_true(3s, () => tab.count(css(".news")) == 0)
    expect tab.texts(css(".story strong"))[..2]
      == ["Strike: Personal attack", "Another moderator: Unmasking"]
    expect tab.is_visible("1 of 3 strikes") and not tab.is_visible(contest)
    expect contested(bo, id) fails e and e.message == "You've already contested this strike."
  })
}

test "a reason that comes while Your strikes is in a background tab keeps its dot"
    with scenarios, test_tabs {
  play(() => {
    (bo, mo, mi) = (joined("bo"), joined("mo", :moderator), joined("mi", :moderator))
    id = struck(mo, started(bo, "Pay"))
    tab = bo.open_tab("/strikes")
    expect becomes_true(3s, () => not has_dot(bo))
    tab.hide()
    _ = struck(mi, id)
    wait(1m)
    expect has_dot(bo)
    tab.show()
    expect becomes_true(3s, () => not has_dot(bo))
  })
}

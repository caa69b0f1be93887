import tasks
import test_tabs { css }
import server/scenarios { kill, start, wait }
import ../share/post_ids { number_of }
import ./helpers { alias_on, joined, post_as_seen, replied, started }
import ./main { play }

test "an alias lasts for one thread, even across a restart" with scenarios {
  play(() => {
    (ann, bo) = (joined("ann"), joined("bo"))
    pay = started(ann, "Pay")
    first = alias_on(bo, pay)
    kill()
    start([])
    expect alias_on(bo, replied(ann, thread_of(pay))) == first
    expect alias_on(bo, replied(bo, thread_of(pay))) != first
    expect alias_on(bo, started(ann, "Desks")) != first
  })
}

test "people who reply at once, each from two devices, get one alias each" with scenarios {
  play(() => {
    simulate(only: [], () => {
      pay = started(joined("ann"), "Pay")
      writers = [joined("bo"), joined("cy")]
      ids = tasks.map_index(4, i => replied(writers[i % 2], thread_of(pay)))
      names = ids.map(id => alias_on(writers[0], id))
      expect ids.map(number_of).sorted() == [2, 3, 4, 5]
      expect names[0] == names[2] and names[1] == names[3] and names[0] != names[1]
    })
  })
}

test "two people talk, and each is shown only which posts are their own" with scenarios, test_tabs {
  play(() => {
    (ann, bo) = (joined("ann").open_tab("/new"), joined("bo").open_tab("/"))
    ann.type("Title", "Are raises frozen?")
    ann.type("Topic", "Pay")
    ann.type("Your post", "Nobody will say.")
    ann.click("Post thread")
    expect ann.address() == "/threads/1" and ann.texts(css(".topic")) == ["Pay"]

    bo.visit("/threads/1")
    expect bo.is_visible("You have no mask here yet")
    bo.type("Your reply", "Mine is.")
    bo.click("Post reply")
    wait(2s)
    ann.click("Reply to post 2")
    ann.type("Your reply", "Since when?")
    ann.click("Post reply")
    wait(2s)

    names = bo.texts(css(".alias"))
    expect bo.texts(css(".words")) == ["Nobody will say.", "Mine is.", "Since when?"]
    expect names[0] == names[2] and bo.texts(css(".replied-to")) == ["{names[1]}: Mine is."]
    expect bo.texts(css(".post .badge")) == ["Started this", "You", "Started this"]
    expect ann.texts(css(".post .badge")) == ["Started this", "You", "Started this", "You"]
    expect ann.is_visible("You're {names[0]} here") and bo.is_visible("You're {names[1]} here")
    expect bo.texts(css(".voices span")) == names[..2]
    expect bo.texts(css(".voices small")) == ["2 posts", "1 post"]
  })
}

test "a reply is posted once, whatever the network does" with scenarios, test_tabs {
  play(() => {
    ann = joined("ann")
    _ = started(ann, "Pay", "First")
    tab = ann.open_tab("/threads/1")
    tab.type("Your reply", "Second")
    tab.set_network(each(:lost_request(1), :lost_reply(1), :repeat(5s)))
    tab.click("Post reply")
    wait(45s)
    expect tab.texts(css(".words")) == ["First", "Second"] and tab.value("Your reply") == ""
  })
}

test "a post's time is sent to the hour, and shown as a day" with scenarios, test_tabs {
  play(() => {
    ann = joined("ann")
    wait(47m)
    expect "{post_as_seen(ann, started(ann, "Pay")).hour}" == "2027-03-01T09:00:00.000Z"
    wait(200h)
    _ = replied(ann, 1)
    wait(24h)
    _ = replied(ann, 1)
    expect ann.open_tab("/threads/1").texts(css("time")) == ["Mar 1, 2027", "yesterday", "today"]
  })
}

test "a mask is drawn in the color that it's named for" with scenarios, test_tabs {
  play(() => {
    ann = joined("ann")
    mask = post_as_seen(ann, started(ann, "Pay")).mask
    expect mask.name.starts_with(mask.color.label)
    expect ann.open_tab("/threads/1").attribute(css(".post .mask"), "fill") == "{mask.color.fill}"
  })
}

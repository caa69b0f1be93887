import tasks
import test_tabs { css }
import server/scenarios
import ./helpers { joined, post_as_seen, started }
import ./main { play }

test "people who agree at once, each from two devices, count once each" with scenarios {
  play(() => {
    simulate(only: [], () => {
      ann = joined("ann")
      id = started(ann, "Pay")
      readers = [joined("bo"), joined("cy")]
      _ = tasks.map_index(4, i => readers[i % 2].post_call(Server.agreeing.set(id, true)))
      expect ann.send(Server.agreeing.set(id, true)) fails e
        and e.message == "That's your own post."
      expect post_as_seen(ann, id).agreements == 2
    })
  })
}

test "a reader agrees and takes it back, and the list can go by agreement"
    with scenarios, test_tabs {
  play(() => {
    (ann, bo) = (joined("ann"), joined("bo"))
    posts = ["A", "B", "C"].map(title => started(ann, title))
    for id in posts[..2] { bo.send(Server.agreeing.set(id, true)) }
    tab = joined("cy").open_tab("/threads/1")
    tab.click(css(".agree"))
    expect tab.texts(css(".agree b")) == ["2"]
      and tab.attribute(css(".agree"), "aria-pressed") == "true"

    tab.click("All threads")
    tab.click("Most agreed")
    expect tab.texts(css(".rows h2")) == ["A", "B", "C"]
    expect tab.texts(css(".agreements")) == ["2 same here", "1 same here"]
    tab.click("A")
    tab.click(css(".agree"))
    expect tab.texts(css(".agree b")) == ["1"] and post_as_seen(ann, posts[0]).agreements == 1
  })
}

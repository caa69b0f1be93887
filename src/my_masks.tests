import test_tabs { css }
import server/scenarios { wait }
import ./discussion { alias_on }
import ./main { play }
import ./people { joined }
import ./posting { replied, started }

test "a person sees their own masks, and how many have replied since" with scenarios, test_tabs {
  play(() => {
    (ann, bo) = (joined("ann"), joined("bo"))
    pay = started(ann, "Pay")
    desks = replied(ann, started(bo, "Desks"))
    _ = started(bo, "Lunch")
    wait(1h)
    for writer in [copy bo, copy ann, copy bo, copy bo] { _ = replied(writer, pay) }
    bo.send(Server.posting.withdraw(replied(bo, pay)))

    tab = ann.open_tab("/masks")
    expect tab.texts(css(".alias")) == [alias_on(bo, pay), alias_on(bo, desks)]
    expect tab.texts(css(".mask-wall a")) == ["Pay", "Desks"]
    expect tab.texts(css(".mask-wall small"))
      == ["2 posts of yours · active today", "1 post of yours · active today"]
    expect tab.texts(css(".mask-wall .badge")) == ["2 replies since yours"]
    expect joined("cy")
      .open_tab("/masks")
      .is_visible("You'll get a mask for each thread that you write in.")
  })
}

import test_tabs
import server/scenarios { anonymous }
import ./main { play }
import ./people { joined }

test "a new forum is empty, and a visitor can't look" with scenarios, test_tabs {
  play(() => {
    expect joined("ann").open_tab("/").is_visible("Nobody has said anything yet.")
    expect anonymous().send(Server.threads.list()) fails e and e.kind is :signed_out
  })
}

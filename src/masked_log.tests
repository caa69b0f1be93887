import test_tabs
import server/scenarios { checkpoint, set_disk_fault, wait }
import ./helpers { invited, is_paused, joined, signed_in, started, struck }
import ./main { play }

test "the server's log doesn't say who posted, or who was refused for being paused" with scenarios {
  play(() => {
    ((ann, account), mo) = (invited("ann"), joined("mo", :moderator))
    since = checkpoint()
    for title in ["A", "B", "C"] { _ = struck(mo, started(ann, title)) }
    expect is_paused(ann)
    expect not since.was_logged(account)

    // A sign-in is logged, which shows that this test would find the account's id.
    _ = signed_in("ann")
    expect since.was_logged(account)
  })
}

test "the server's log doesn't say whose post was held up by a slow disk"
    with scenarios, test_tabs {
  play(() => {
    (ann, account) = invited("ann")
    _ = started(ann, "Pay")
    (tab, since) = (ann.open_tab("/threads/1"), checkpoint())
    tab.type("Your reply", "It's my manager.")
    set_disk_fault(:slow(40s))
    tab.click("Post reply")
    wait(1m)
    set_disk_fault(:ok)
    wait(1m)
    expect since.was_logged("requests are being delayed")
    expect not since.was_logged(account)
  })
}

type Mishap = malformed | too_large | page_of_another_account

test "the server's log only says who made a call that it turned away if that's an admin's"
    with scenarios {
  play(() => {
    (ann, account) = invited("ann", each(:member, :moderator))
    (mishap, since) = (each(Mishap.all), checkpoint())
    for (_, route) in scenarios.served_routes() {
      if not route.starts_with("/_calls/") or route == "/_calls/sign_out" { continue }
      _ = match mishap {
        :malformed => ann.post(route, "[")
        :too_large => ann.post(route, " ".repeat(2_000_001))
        :page_of_another_account => ann.with_header("stet-owner", "bo").post(route, "\{}")
      }
    }

    wait(1m)
    naming = since.log_lines().filter(line => line.contains(account))
    expect naming.size == 5
    for name in ["invite", "withdraw", "set_role", "set_office", "set_disabled"] {
      expect naming.any(line => line.contains("was refused /_calls/people/{name},"))
    }

    // The refusals themselves are still logged.
    expect mishap is :malformed or since.was_logged("audit: other_rejection")
  })
}

// However tall a text is, what comes after it has to stay in reach. These run in Chromium.
import test_tabs { BrowserTab, css }
import server/scenarios
import ./main { play }
import ./people { joined }
import ./posting { replied, started }
import ./reports

// Chromium draws nothing past about 2^25 of the screen's pixels, which is this at a scale of 2.
const page_limit = 16_777_216.0

fn expect_in_reach(tab: BrowserTab, target: Str) {
  expect tab.bounding_box(css("html")).height < page_limit
  tab.hover(target)
}

test "998 replies of blank lines cut off neither their thread nor the moderators' queue"
    with scenarios, test_tabs {
  set_time_limit(10m)
  play(() => {
    (ann, cy, mo) = (joined("ann"), joined("cy"), joined("mo", :moderator))
    vandals = List.filled_by(5, i => joined("bo{i}"))
    pay = started(ann, "Pay")
    blanks = List.filled_by(998, i => replied(vandals[i % 5], pay, "\n".repeat(4_999) + "x"))
    _ = replied(cy, pay, "a real reply")
    reporters = [copy ann, copy cy, joined("di")]
    for i, id in blanks[..140] { reporters[i % 3].send(Server.reports.send(id, :disruption)) }
    ann.send(Server.reports.send(started(cy, "Desks", "It was Dana."), :unmasking))

    thread = ann.open_tab("/threads/1")
    for width in [1_280, 390] {
      thread.resize(width, 800, pixel_ratio: 2.0)
      expect_in_reach(thread, css("#post-1000 .words", text: "a real reply"))
      expect_in_reach(thread, css("#reply"))
    }

    thread.close()
    queue = mo.open_tab("/moderation")
    for width in [1_280, 390] {
      queue.resize(width, 800, pixel_ratio: 2.0)
      expect_in_reach(queue, css("article:last-child .words", text: "It was Dana."))
      expect_in_reach(queue, css("article:last-child button", text: "Dismiss reports"))
    }
  })
}

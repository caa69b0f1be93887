// However tall a text is, what comes after it has to stay in reach. These run in Chromium.
import calls { Seen }
import test_tabs { BrowserTab, css }
import server/scenarios
import ./answering { answered, in_office }
import ./main { play }
import ./moderation { strike_on, struck }
import ./my_strikes
import ./people { joined }
import ./posting { replied, started }
import ./reports

// Chromium draws nothing past about 2^25 of the screen's pixels, which is this at a scale of 2.
const page_limit = 16_777_216.0

fn expect_in_reach(tab: BrowserTab, target: Str) {
  expect tab.bounding_box(css("html")).height < page_limit
  tab.hover(target)
}

test "998 replies of blank lines cut off neither their thread nor the moderators' queue"
    with scenarios, test_tabs {
  set_time_limit(10m)
  play(() => {
    (ann, cy, mo) = (joined("ann"), joined("cy"), joined("mo", :moderator))
    vandals = List.filled_by(5, i => joined("bo{i}"))
    pay = started(ann, "Pay")
    blanks = List.filled_by(998, i => replied(vandals[i % 5], pay, "\n".repeat(4_999) + "x"))
    _ = replied(cy, pay, "a real reply")
    reporters = [copy ann, copy cy, joined("di")]
    for i, id in blanks[..140] { reporters[i % 3].send(Server.reports.send(id, :disruption)) }
    ann.send(Server.reports.send(started(cy, "Desks", "It was Dana."), :unmasking))

    thread = ann.open_tab("/threads/1")
    for width in [1_280, 390] {
      thread.resize(width, 800, pixel_ratio: 2.0)
      expect_in_reach(thread, css("#post-1000 .words", text: "a real reply"))
      expect_in_reach(thread, css("#reply"))
    }

    thread.close()
    queue = mo.open_tab("/moderation")
    for width in [1_280, 390] {
      queue.resize(width, 800, pixel_ratio: 2.0)
      expect_in_reach(queue, css("article:last-child .words", text: "It was Dana."))
      expect_in_reach(queue, css("article:last-child button", text: "Dismiss reports"))
    }
  })
}

// Each of these breaks a line, is wide or stacks up, in some browser or font.
const fillers = "\n\r\t \u{b}\u{c}\u{85}\u{2028}\u{2029}W🎭﷽⸻𒐫\u{30d}"

fn filled(filler: Char, length: Int) -> Text { "{filler}".repeat(length - 1) + "x" }

// Returns each screen that draws a post, an answer, a reason, a contest or a ruling, in a tab.
fn screens_with(words: Str, note: Str) -> List<BrowserTab> {
  (ann, hana, mo) = (joined("ann"), in_office("hana"), joined("mo", :moderator))
  id = started(ann, "Pay", words)
  reply = ann.send(Server.posting.reply(1, 1, words))
  ann.send(Server.reports.send_for_answer(answered(hana, 1, words), :attack))
  for post in [id, reply] {
    ann.send(Server.my_strikes.contest(struck(mo, post, note), false, note))
  }

  mo.send(Server.moderation.decide(id, Seen.of(strike_on(mo, id)), :lifted, note))
  ["/", "/threads/1", "/strikes"].map(address => ann.open_tab(address))
    + ["/moderation", "/moderation/1/1", "/moderation/1/answers/1"].map(it => mo.open_tab(it))
}

test "whatever is typed, no screen draws it so tall that a full thread of it would be cut off"
    with scenarios, test_tabs {
  set_time_limit(5m)
  play(() => {
    filler = each(fillers.chars.list())
    (words, note) = each((5_000, 1_000), (1_900, 140))
    for tab in screens_with(filled(filler, words), filled(filler, note)) {
      for width in [1_280, 320] {
        tab.resize(width, 800, pixel_ratio: 2.0)

        // This is all that's neither around a paragraph nor inside one. A thread has 1,020 texts,
        // and the rest of the room is for their cards and for zooming in.
        tallest = tab.bounding_boxes(css("main :not(:has(p), p *)")).map(it => it.height).max()
        expect tallest is some(height) and height * 2_000.0 < page_limit
      }
    }
  })
}

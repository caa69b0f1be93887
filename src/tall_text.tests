// However tall a text is, what comes after it has to stay in reach. These run in Chromium.
import calls { Seen }
import test_tabs { BrowserTab, css }
import server/scenarios { becomes_true }
import ../share/post_ids { thread_of }
import ./helpers {
  answered, in_office, joined, post_as_seen, replied, signed_in, started, strike_on, struck,
}
import ./main { play }
import ./moderation
import ./my_strikes
import ./reports

// Chromium draws nothing past about 2^25 of the screen's pixels, which is this at a scale of 2.
const page_limit = 16_777_216.0

fn expect_in_reach(tab: BrowserTab, target: Str) {
  expect tab.bounding_box(css("html")).height < page_limit
  tab.hover(target)
}

fn shows_its_end(tab: BrowserTab, selector: Str) -> Bool {
  (frame, words) = (tab.bounding_box(css(selector)), tab.bounding_box(css("{selector} > span")))
  frame.y < words.y + words.height <= frame.y + frame.height
}

fn expect_keys_reach_the_end(tab: BrowserTab, selector: Str) {
  expect tab.is_focused(css(selector))
  tab.press("home")
  expect becomes_true(5s, () => not shows_its_end(tab, selector))
  tab.press("end")
  expect becomes_true(5s, () => shows_its_end(tab, selector))
}

test "998 replies of blank lines cut off neither their thread nor the moderators' queue"
    with scenarios, test_tabs {
  set_time_limit(10m)
  play(() => {
    (ann, cy, mo) = (joined("ann"), joined("cy"), joined("mo", :moderator))
    vandals = List.filled_by(5, i => joined("bo{i}"))
    pay = started(ann, "Pay")
    blanks =
      List.filled_by(998, i => replied(vandals[i % 5], thread_of(pay), "\n".repeat(4_999) + "x"))
    _ = replied(cy, thread_of(pay), "a real reply")
    reporters = [copy ann, copy cy, joined("di")]
    for i, id in blanks[..140] { reporters[i % 3].send(Server.reports.send(id, :disruption)) }
    ann.send(Server.reports.send(started(cy, "Desks", "It was Dana."), :unmasking))

    thread = ann.open_tab("/threads/1")
    for width in [1_280, 390] {
      thread.resize(width, 800, pixel_ratio: 2.0)
      expect_in_reach(thread, css("#post-1000 .words", text: "a real reply"))
      expect_in_reach(thread, css("#reply"))
      thread.press_in("More for post 2", "shift+tab")
      for _ in 0..2 { thread.press("shift+tab") }
      expect_keys_reach_the_end(thread, "#post-2 .words")
    }

    thread.close()
    queue = mo.open_tab("/moderation")
    for width in [1_280, 390] {
      queue.resize(width, 800, pixel_ratio: 2.0)
      expect_in_reach(queue, css("article:last-child .words", text: "It was Dana."))
      expect_in_reach(queue, css("article:last-child button", text: "Dismiss reports"))
    }
  })
}

// Each of these breaks a line, is wide or stacks up, in some browser or font.
const fillers = "\n\r\t \u{b}\u{c}\u{85}\u{2028}\u{2029}W🎭﷽⸻𒐫\u{30d}"

fn filled(filler: Char, length: Int) -> Text { "{filler}".repeat(length - 1) + "x" }

// Each screen that draws a post, an answer, a reason, a contest or a ruling.
table Screen  | address: Str              | is_for_moderators: Bool {
  thread_list | "/"                       | false
  thread      | "/threads/1"              | false
  my_strikes  | "/strikes"                | false
  queue       | "/moderation"             | true
  post_case   | "/moderation/1/2"         | true
  answer_case | "/moderation/1/answers/1" | true
}

// Opens each screen in a tab. Each filler is typed in all five kinds of text, and the first is the
// opening post's too.
fn screens_with(chars: Str, post_length: Int, note_length: Int) -> Map<Screen, BrowserTab> {
  (ann, hana, mo) = (joined("ann"), in_office("hana"), joined("mo", :moderator))
  typed = chars.chars.list().map(it => (filled(it, post_length), filled(it, note_length)))
  _ = started(ann, "Pay", typed[0].0)
  posts = List.filled_by(typed.size, i => replied(ann, 1, typed[i].0, to: i + 1))
  for i, (words, note) in typed {
    ann.send(Server.reports.send_for_answer(answered(hana, 1, words), :attack))
    ann.send(Server.my_strikes.contest(struck(mo, posts[i], note), false, note))
    mo.send(Server.moderation.decide(posts[i], Seen.of(strike_on(mo, posts[i])), :lifted, note))
    hana.send(Server.reports.send(posts[i], :disruption))
  }

  Map.of(Screen.all, screen => {
    reader = if screen.is_for_moderators { mo } else { ann }
    (screen, reader.open_tab(screen.address))
  })
}

test "whatever is typed, no screen draws it so tall that a full thread of it would be cut off"
    with scenarios, test_tabs {
  set_time_limit(5m)
  play(() => {
    (words, note) = each((5_000, 1_000), (1_900, 140))
    for _, tab in screens_with(fillers, words, note) {
      for width in [1_280, 320] {
        tab.resize(width, 800, pixel_ratio: 2.0)

        // This is all that's neither around a paragraph nor inside one. A thread has 1,020 texts,
        // and the rest of the room is for their cards and for zooming in.
        tallest = tab.bounding_boxes(css("main :not(:has(p), p *)")).map(it => it.height).max()
        expect tallest is some(height) and height * 2_000.0 < page_limit
      }
    }
  })
}

// How many texts each screen draws in full, if there's one filler.
table texts_on(screen: Screen) -> Int {
  :thread_list => 0  // It only has an excerpt.
  :thread      => 3  // two posts and the answer
  :my_strikes  => 4  // the reply, and its reason, contest and ruling
  :queue       => 5  // those four, and the answer
  :post_case   => 4
  :answer_case => 1
}

test "every tall text can be read to its end by keyboard, and is saved as it was typed"
    with scenarios, test_tabs {
  set_time_limit(2m)
  play(() => {
    screens = screens_with("\n", 5_000, 1_000)
    for screen, tab in screens {
      expect tab.count(css(".folded[tabindex='0']")) == texts_on(screen)
    }

    expect post_as_seen(signed_in("ann"), (1, 1)).body == :words(filled('\n', 5_000))

    case = screens[Screen.post_case]
    case.focus(css(".byline a"))
    for selector in [
      ".words",
      "li:nth-child(1) > div > p",
      "li:nth-child(2) > div > p",
      "li:nth-child(3) > div > p",
    ] {
      case.press("tab")
      expect_keys_reach_the_end(case, selector)
    }
  })
}

test "a text that's taller than it seems can be read by keyboard too" with scenarios, test_tabs {
  play(() => {
    ann = joined("ann")
    _ = started(ann, "Pay", "W\t".repeat(2_499) + "x")
    tab = ann.open_tab("/threads/1")
    tab.resize(320, 800)
    tab.press_in("Reply to post 1", "shift+tab")
    expect tab.count(css(".folded")) == 0
    expect_keys_reach_the_end(tab, ".words")
  })
}

test "the longest ordinary post is drawn whole, and adds no stop for the Tab key"
    with scenarios, test_tabs {
  play(() => {
    (ann, paragraph) = (joined("ann"), "The review has slipped twice now. ".repeat(14) + "\n\n")
    _ = started(ann, "Pay", paragraph.repeat(10))
    tab = ann.open_tab("/threads/1")
    tab.resize(each(1_280, 390), 800)
    expect tab.bounding_box(css(".words > span")).height <= tab.bounding_box(css(".words")).height
    tab.press_in("Reply to post 1", "shift+tab")
    expect tab.is_focused("All threads")
  })
}

// Hiding a post with the replies under it.
import tasks
import test_tabs { BrowserTab, css }
import server/scenarios { TestClient, checkpoint, wait }
import ./desk
import ./discussion
import ./helpers {
  answered, asked, badges, contested, in_office, invited, joined, let_screens_catch_up, listed,
  post_as_seen, replied, started, struck,
}
import ./main { play }
import ./moderation
import ./my_strikes
import ./posting
import ./reports

data Cast {
  ann: TestClient,
  bo: TestClient,
  cy: TestClient,
  di: TestClient,
  mo: TestClient,
  mi: TestClient,
}

// In thread 1, posts 3 and 6 reply to 2, 4 replies to 3, and 7 to 5. Posts 2 and 5 are to everyone.
fn seven_posts() -> Cast {
  (ann, bo, cy, di) = (joined("ann"), joined("bo"), joined("cy"), joined("di"))
  _ = started(ann, "Pay", "One")
  _ = replied(bo, 1, "Two")
  _ = replied(cy, 1, "Three", to: 2)
  _ = replied(ann, 1, "Four", to: 3)
  _ = replied(di, 1, "Five")
  _ = replied(di, 1, "Six", to: 2)
  _ = replied(cy, 1, "Seven", to: 5)
  Cast { ann, bo, cy, di, mo: joined("mo", :moderator), mi: joined("mi", :moderator) }
}

fn hide(moderator: TestClient, number: Int, counted: List<Int>) {
  moderator.send(Server.moderation.hide_with_replies((1, number), counted))
}

fn hidden(reader: TestClient, thread: Int = 1) -> List<Int> {
  reader.send(Server.discussion.read(thread)).posts
    .filter(it => it.body is :hidden)
    .map(it => it.id.1)
}

const uncounted = "There's a post that your screen didn't count, so nothing was hidden. Try again."

const own_post =
  "One of these posts is your own, so this is for another moderator. Only you are told that."

test "only a moderator hides a branch, and nothing outside it, whatever they say they counted"
    with scenarios {
  play(() => {
    Cast { ann, bo, mo, .. } = seven_posts()
    _ = started(ann, "Desks")
    for number in 1..5 { _ = replied(ann, 2, "More.", to: number) }
    expect hide(bo, 5, [5, 7]) fails e and e.message == "Only moderators can do that."
    expect hide(mo, 8, [8]) fails e and e.message == "There's no such post."
    expect hidden(bo).is_empty()

    hide(mo, 3, each([3, 4], [7, 6, 5, 4, 4, 3, 2, 1, 0, -1]))
    expect hidden(bo) == [3, 4] and hidden(bo, 2).is_empty()
  })
}

test "reports, strikes and contests stay as they were, and each post is shown again by itself"
    with scenarios {
  play(() => {
    Cast { di, mo, mi, .. } = seven_posts()
    di.send(Server.reports.send((1, 3), :unmasking))
    _ = contested(di, struck(mi, (1, 6)))
    hide(mo, 2, [2, 3, 4, 6])
    queue = mo.send(Server.desk.waiting())
    expect queue.map(it => (it.post.id, it.reports)) == [((1, 3), [:unmasking]), ((1, 6), [])]
    expect queue.map(it => it.strike?.contest) == [none, "It was about the policy."]
    expect di.send(Server.my_strikes.record()).strikes.map(it => it.counts) == [true]
    expect mo.send(Server.desk.log()).size == 1

    mi.send(Server.moderation.set_hidden((1, 2), false))
    expect hidden(di) == [3, 4, 6]
  })
}

test "a post that wasn't counted stops it, even if the total is the same" with scenarios {
  play(() => {
    Cast { ann, bo, mo, mi, .. } = seven_posts()
    mi.send(Server.moderation.set_hidden((1, 6), true))
    ann.send(Server.posting.withdraw((1, 4)))
    if each(true, false) {
      _ = replied(bo, 1, to: 4)
    } else {
      mi.send(Server.moderation.set_hidden((1, 6), false))
    }

    before = hidden(bo)
    expect hide(mo, 2, [2, 3, 4]) fails e and e.message == uncounted
    expect hidden(bo) == before
  })
}

test "a moderator's own shown reply makes it another's job, and leaves no sign of whose it is"
    with scenarios {
  play(() => {
    Cast { bo, mo, mi, .. } = seven_posts()
    _ = replied(mo, 1, to: 4)
    _ = replied(bo, 1, to: 8)
    before = bo.send(Server.discussion.read(1))
    expect hide(mo, 2, [2, 3, 4, 6, 8, 9]) fails e and e.message == own_post
    expect hide(mo, 8, [8, 9]) fails e and e.message == own_post
    expect bo.send(Server.discussion.read(1)) == before

    hide(mo, 5, [5, 7])
    hide(mi, 2, [2, 3, 4, 6, 8, 9])
    expect hidden(bo) == [2, 3, 4, 5, 6, 7, 8, 9]
  })
}

test "a moderator's own reply is no obstacle once it's withdrawn or hidden" with scenarios {
  play(() => {
    Cast { bo, mo, mi, .. } = seven_posts()
    _ = replied(mo, 1, to: 7)
    _ = replied(bo, 1, to: 8)
    is_withdrawn = each(true, false)
    if is_withdrawn {
      mo.send(Server.posting.withdraw((1, 8)))
    } else {
      mi.send(Server.moderation.set_hidden((1, 8), true))
    }

    hide(mo, 5, [5, 7, 9])
    expect hidden(bo) == if is_withdrawn { [5, 7, 9] } else { [5, 7, 8, 9] }
  })
}

test "a reply that races two moderators is never hidden uncounted" with scenarios {
  play(() => {
    Cast { bo, mo, mi, .. } = seven_posts()
    first = each(0..3)
    replies = tasks.map_index(3, i => match (first + i) % 3 {
      0 => mo.post_call(Server.moderation.hide_with_replies((1, 2), [2, 3, 4, 6]))
      1 => mi.post_call(Server.moderation.hide_with_replies((1, 5), [5, 7]))
      else => bo.post_call(Server.posting.reply(1, 4, "Late."))
    })

    was_stopped = replies.any(it => it.contains(uncounted))
    expect hidden(bo) == if was_stopped { [5, 7] } else { [2, 3, 4, 5, 6, 7] }
  })
}

test "a crash or a failing disk leaves all of them hidden, or none" with scenarios {
  play(() => {
    Cast { bo, mo, .. } = seven_posts()
    hiding = Server.moderation.hide_with_replies((1, 2), [2, 3, 4, 6])
    _ = simulate(() => mo.post_call(hiding))
    expect hidden(bo) is [] | [2, 3, 4, 6]
    mo.send(hiding)
    expect hidden(bo) == [2, 3, 4, 6]
  })
}

test "the log doesn't say who hid a branch, or was refused for having written in it"
    with scenarios {
  play(() => {
    _ = seven_posts()
    (mu, account) = invited("mu", :moderator)
    since = checkpoint()
    _ = replied(mu, 1, to: 7)
    expect hide(mu, 5, [5, 7, 8]) fails e and e.message == own_post
    hide(mu, 3, [3, 4])
    wait(1m)
    expect not since.was_logged(account)
  })
}

const offer = "Hide with replies…"
const gone = "Hidden by a moderator."

// The numbers of the posts whose menus have it.
fn offered(tab: BrowserTab) -> List<Int> {
  var numbers = List<Int>()
  for number in 1..=tab.count(css(".post")) {
    if not tab.is_visible("More for post {number}") { continue }
    tab.click("More for post {number}")
    if tab.is_visible(offer) { numbers.push(number) }
    tab.press("escape")
  }

  numbers
}

fn choose(tab: BrowserTab, number: Int) {
  tab.click("More for post {number}")
  tab.click(offer)
}

test "a moderator is asked first, and then the posts go from everyone's screen and from search"
    with scenarios, test_tabs {
  play(() => {
    Cast { di, mo, .. } = seven_posts()
    (tab, reader) = (mo.open_tab("/threads/1"), di.open_tab("/threads/1"))
    choose(tab, 2)
    expect tab.is_visible("Hide 4 posts?")
    tab.click("Cancel")
    let_screens_catch_up()
    expect hidden(di).is_empty()
    expect listed(di, "four").size == 1

    choose(tab, 2)
    tab.click("Hide them")
    let_screens_catch_up()
    expect reader.texts(css(".words")) == ["One", gone, gone, gone, "Five", gone, "Seven"]
    expect listed(di, "four").is_empty()
    expect mo.send(Server.desk.log()).is_empty()
  })
}

test "only moderators are offered it, on a post with a shown reply under it"
    with scenarios, test_tabs {
  play(() => {
    Cast { bo, mo, .. } = seven_posts()
    tab = mo.open_tab("/threads/1")
    expect offered(tab) == [2, 3, 5] and offered(bo.open_tab("/threads/1")).is_empty()
    choose(tab, 3)
    expect tab.is_visible("Hide 2 posts?")
    tab.click("Hide them")
    expect hidden(bo) == [3, 4] and offered(tab) == [2, 5]
    mo.send(Server.moderation.set_hidden((1, 7), true))
    let_screens_catch_up()
    expect offered(tab) == [2]
  })
}

test "hidden and withdrawn posts are left and not counted, but their replies are"
    with scenarios, test_tabs {
  play(() => {
    Cast { cy, mo, mi, .. } = seven_posts()
    cy.send(Server.posting.withdraw((1, 3)))
    mi.send(Server.moderation.set_hidden((1, 6), true))
    tab = mo.open_tab("/threads/1")
    choose(tab, 2)
    expect tab.is_visible("Hide 2 posts?")
    tab.click("Hide them")
    expect tab.texts(css(".words"))
      == ["One", gone, "Withdrawn by its writer.", gone, "Five", gone, "Seven"]
    expect mi.send(Server.desk.case((1, 3))) fails e
      and e.message == "That post has been withdrawn."
  })
}

test "a reply that comes while the question is open stops it, and a later one isn't affected"
    with scenarios, test_tabs {
  play(() => {
    Cast { bo, di, mo, .. } = seven_posts()
    (tab, writer) = (mo.open_tab("/threads/1"), di.open_tab("/threads/1"))
    writer.click("Reply to post 2")
    writer.type("Your reply", "Nine")
    choose(tab, 2)
    _ = replied(bo, 1, to: 4)
    let_screens_catch_up()
    expect tab.is_visible("Hide 4 posts?")
    tab.click("Hide them")
    expect tab.screen().contains(uncounted) and hidden(bo).is_empty()

    choose(tab, 2)
    expect tab.is_visible("Hide 5 posts?")
    tab.click("Hide them")
    let_screens_catch_up()
    writer.click("Post reply")
    expect hidden(bo) == [2, 3, 4, 6, 8]
    expect writer.texts(css("#post-9 .words")) == ["Nine"]
    expect post_as_seen(bo, (1, 9)).reply_to == 2
  })
}

test "the replies still go if the chosen post is withdrawn while the question is open"
    with scenarios, test_tabs {
  play(() => {
    Cast { bo, mo, .. } = seven_posts()
    tab = mo.open_tab("/threads/1")
    choose(tab, 2)
    bo.send(Server.posting.withdraw((1, 2)))
    let_screens_catch_up()
    tab.click("Hide them")
    expect hidden(bo) == [3, 4, 6]
    expect mo.send(Server.desk.case((1, 2))) fails e
      and e.message == "That post has been withdrawn."
  })
}

test "a moderator is told if one of the replies is their own" with scenarios, test_tabs {
  play(() => {
    Cast { bo, mo, .. } = seven_posts()
    _ = replied(mo, 1, to: 7)
    tab = mo.open_tab("/threads/1")
    choose(tab, 5)
    tab.click("Hide them")
    expect tab.screen().contains(own_post) and hidden(bo).is_empty()
  })
}

test "an answer and a reply to everyone aren't under the opening post" with scenarios, test_tabs {
  play(() => {
    (ann, bo, cy) = (joined("ann"), joined("bo"), joined("cy"))
    _ = answered(in_office("hana"), asked(ann), "In May.")
    _ = replied(bo, 1, "Two", to: 1)
    _ = replied(cy, 1, "Three")
    (tab, list) = (joined("mo", :moderator).open_tab("/threads/1"), cy.open_tab("/"))
    expect badges(list) == ["Answered"]
    choose(tab, 1)
    expect tab.is_visible("Hide 2 posts?")
    tab.click("Hide them")
    expect badges(list).is_empty() and list.is_visible("Untitled thread")
    expect cy.open_tab("/threads/1").texts(css(".words")) == [gone, "In May.", gone, "Three"]
  })
}

test "the guide mentions it" with scenarios, test_tabs {
  play(() => {
    expect joined("ann").open_tab("/guide").screen().contains(offer)
  })
}

type Fate = shown | also_shown | hidden | withdrawn

// Each reply picks an earlier post to reply to, or with 0, everyone.
type Replies = List<(u8, Fate)> where it.size <= 10

// Unlike the page and the server, this walks up from each reply. Post n replies to `targets[n]`.
fn is_under(targets: [Int], number: Int, top: Int) -> Bool {
  targets[number] != 0 and (targets[number] == top or is_under(targets, targets[number], top))
}

test "in a thread of any shape, what's offered, counted and hidden agrees with a plain model" (
  replies: Replies,
  pick: u8,
) with scenarios, test_tabs {
  set_time_limit(5m)
  play(() => {
    (ann, mo) = (joined("ann"), joined("mo", :moderator))
    _ = started(ann, "Pay")
    var targets: List<Int> = [0, 0], showing: List<Int> = [1]
    for (choice, fate) in replies {
      (number, target) = (targets.size, Int(choice) % targets.size)
      _ = replied(ann, 1, to: if target == 0 { none } else { target })
      targets.push(target)
      match fate {
        :shown | :also_shown => showing.push(number)
        :hidden => mo.send(Server.moderation.set_hidden((1, number), true))
        :withdrawn => ann.send(Server.posting.withdraw((1, number)))
      }
    }

    (tab, hidden_before) = (mo.open_tab("/threads/1"), hidden(ann))
    tops = showing.filter(top => showing.any(it => is_under(targets, it, top)))
    expect offered(tab) == tops
    if tops.is_empty() { return }

    top = tops[Int(pick) % tops.size]
    going = showing.filter(it => it == top or is_under(targets, it, top))
    choose(tab, top)
    expect tab.is_visible("Hide {going.size} posts?")
    tab.click("Hide them")
    expect hidden(ann) == (hidden_before + going).sorted()
  })
}

// The simulated browser takes minutes to open a menu among 1,000 posts, where Chromium takes half a
// second. So test/full_size.sh has the full thread.
test "a long chain of replies is counted and hidden to its end" with scenarios, test_tabs {
  set_time_limit(2m)
  play(() => {
    ann = joined("ann")
    _ = started(ann, "Pay", "One")
    for number in 1..60 { _ = replied(ann, 1, to: number) }
    tab = joined("mo", :moderator).open_tab("/threads/1")
    choose(tab, 2)
    expect tab.is_visible("Hide 59 posts?")
    tab.click("Hide them")
    expect tab.texts(css(".words:not(.gone)")) == ["One"]
  })
}

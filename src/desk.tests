import test_tabs { BrowserTab, css }
import server/scenarios { wait }
import ./helpers {
  alias_on, contested, joined, let_screens_catch_up, post_as_seen, replied, ruled, started,
  strike_on, struck,
}
import ./main { play }
import ./moderation
import ./nav
import ./posting

const show_again = "Show the post again"

fn begin_ruling(tab: BrowserTab, verb: Str) {
  tab.click("{verb}…")
  tab.type("Reason, which the writer will read", "I've read the thread.")
}

test "a contest waits in the queue until a second moderator upholds it" with scenarios, test_tabs {
  play(() => {
    (ann, mo, mi) = (joined("ann"), joined("mo", :moderator), joined("mi", :moderator))
    _ = struck(mo, started(ann, "Not contested"))
    _ = contested(ann, struck(mo, started(ann, "Held")), hold_back: true)
    id = contested(ann, struck(mo, started(ann, "Pay")))
    (first, second) = (mo.open_tab("/moderation"), mi.open_tab("/moderation"))
    expect first.is_disabled("Uphold…") and first.is_visible("Waiting (1)")
    expect second.texts(css(".alias")) == [alias_on(ann, id)]
      and second.texts(css("nav .count")) == ["1"]
    expect second.texts(css(".story p")) == ["That's an insult.", "It was about the policy."]

    begin_ruling(second, "Uphold")
    second.click("Uphold strike")
    let_screens_catch_up()
    expect strike_on(mo, id).ruling?.verdict == :upheld
    expect first.is_visible("Nothing is waiting for a moderator.")
      and first.count(css("nav .count")) == 0
  })
}

test "the log has every strike, newest first, and leads to where one is lifted"
    with scenarios, test_tabs {
  play(() => {
    (ann, mo, mi) = (joined("ann"), joined("mo", :moderator), joined("mi", :moderator))
    posts = ["A", "B", "C", "D"].map(title => started(ann, title))
    for id in posts.reversed() {
      _ = struck(mo, id)
      wait(1s)
    }

    for i in 0..3 { _ = contested(ann, posts[i], hold_back: i == 0) }
    ruled(mi, posts[2], :upheld)
    ruled(mi, posts[3], :lifted)

    tab = mo.open_tab("/moderation")
    tab.click("All strikes")
    expect tab.texts(css(".row-link")) == posts.map(id => alias_on(mo, id))
    expect tab.texts(css("td .status")) == ["Given", "Contested", "Upheld", "Lifted"]
    tab.click(css(".row-link", text: alias_on(mo, posts[0])))
    begin_ruling(tab, "Lift")
    tab.click("Lift strike")
    expect tab.is_visible("A moderator lifted the strike") and not tab.is_visible("Lift…")
  })
}

test "a moderator whose screen is behind doesn't overrule another unawares"
    with scenarios, test_tabs {
  play(() => {
    (ann, mo, mi) = (joined("ann"), joined("mo", :moderator), joined("mi", :moderator))
    id = contested(ann, struck(mo, started(ann, "Pay")))
    tab = mo.open_tab("/moderation/1/1")
    begin_ruling(tab, "Lift")
    tab.set_network(:late_request(3s))
    tab.click("Lift strike")
    ruled(mi, id, :upheld)
    wait(10s)
    expect tab.has_text(css("body"), "changed since")
    expect strike_on(mo, id).ruling?.verdict == :upheld
  })
}

type News = another_reason | contest | upholding

test "a moderator is told if a strike changed just before they began to lift it, or meanwhile"
    with scenarios, test_tabs {
  set_time_limit(2m)
  play(() => {
    (ann, mo, mi) = (joined("ann"), joined("mo", :moderator), joined("mi", :moderator))
    (id, news) = (struck(mo, started(ann, "Pay")), each(News.all))
    if news is :upholding { _ = contested(ann, id) }

    (tab, has_begun) = (mo.open_tab("/moderation/1/1"), each(true, false))
    if has_begun { begin_ruling(tab, "Lift") }
    match news {
      :another_reason => _ = struck(mi, id)
      :contest => _ = contested(ann, id)
      :upholding => ruled(mi, id, :upheld)
    }

    let_screens_catch_up()
    if not has_begun { begin_ruling(tab, "Lift") }
    tab.click("Lift strike")
    expect strike_on(mo, id).ruling?.verdict != :lifted
    expect tab.has_text(css("body"), "changed since")
    tab.click("Lift strike")
    expect strike_on(mo, id).ruling?.verdict == :lifted
  })
}

test "a member has no way into moderation" with scenarios, test_tabs {
  play(() => {
    ann = joined("ann")
    id = started(ann, "Pay")
    expect not ann.open_tab("/").is_visible("Moderation")
    expect ann.open_tab("/moderation").is_visible("Only moderators can see that.")
    expect ann.send(Server.desk.case(id)) fails e and e.kind is :forbidden
    expect ann.send(Server.desk.log()) fails e and e.kind is :forbidden
    expect ann.send(Server.desk.waiting()) fails e and e.kind is :forbidden
    expect ann.send(Server.nav.summary()).waiting is none
  })
}

test "lifting a strike takes its badge off the post, and can show the post again"
    with scenarios, test_tabs {
  play(() => {
    (ann, mo) = (joined("ann"), joined("mo", :moderator))
    mo.send(Server.moderation.give_strike(started(ann, "Pay", "It's low."), :attack, "Rude.", true))
    tab = mo.open_tab("/moderation/1/1")
    begin_ruling(tab, "Lift")
    expect not tab.is_checked(show_again)
    stays_hidden = each(false, true)
    if not stays_hidden { tab.click(show_again) }
    tab.click("Lift strike")

    thread = ann.open_tab("/threads/1")
    expect thread.texts(css(".post .badge")) == ["Started this", "You"]
    expect thread.is_visible("It's low.") != stays_hidden
  })
}

test "a post that's hidden while its strike is being lifted stays hidden"
    with scenarios, test_tabs {
  play(() => {
    (bo, cy, mo, mi) =
      (joined("bo"), joined("cy"), joined("mo", :moderator), joined("mi", :moderator))
    _ = replied(bo, thread_of(started(bo, "Pay")))
    id = contested(cy, struck(mo, replied(cy, 1, "It was Dana.", to: 2)))
    tab = mi.open_tab("/moderation")
    begin_ruling(tab, "Lift")
    expect not tab.is_visible(show_again)
    mo.send(Server.moderation.hide_with_replies((1, 2), [2, 3]))
    let_screens_catch_up()
    expect not tab.is_checked(show_again)
    tab.click("Lift strike")
    expect strike_on(mo, id).ruling?.verdict == :lifted and post_as_seen(bo, id).body is :hidden
  })
}

// Mo hides the post or shows it, while Mi works the dialog. `reopen` cancels it, and begins again.
type LiftStep = hide | show | click_box | reopen
type LiftSteps = List<LiftStep> where it.size <= 8

test "a lift shows a hidden post just when its moderator ticked the box" (
  is_hidden_at_first: Bool,
  steps: LiftSteps,
) with scenarios, test_tabs {
  set_time_limit(5m)
  play(() => {
    (ann, mo, mi) = (joined("ann"), joined("mo", :moderator), joined("mi", :moderator))
    id = started(ann, "Pay")
    mo.send(Server.moderation.give_strike(id, :attack, "Rude.", is_hidden_at_first))
    tab = mi.open_tab("/moderation/1/1")
    begin_ruling(tab, "Lift")
    var is_hidden = is_hidden_at_first, has_ticked = false
    for step in steps {
      match step {
        :hide | :show => {
          is_hidden = step is :hide
          has_ticked = has_ticked and is_hidden  // A tick doesn't carry over to a later hiding.
          mo.send(Server.moderation.set_hidden(id, is_hidden))
          let_screens_catch_up()
        }
        :click_box => if is_hidden {
          tab.click(show_again)
          has_ticked = not has_ticked
        }
        :reopen => {
          tab.click("Cancel")
          begin_ruling(tab, "Lift")
          has_ticked = false
        }
      }
    }

    tab.click("Lift strike")
    expect strike_on(mo, id).ruling?.verdict == :lifted
    expect (post_as_seen(ann, id).body is :hidden) == (is_hidden and not has_ticked)
  })
}

test "a hidden post that's then withdrawn keeps its case, but can't be shown again"
    with scenarios, test_tabs {
  play(() => {
    (ann, cy, mo) = (joined("ann"), joined("cy"), joined("mo", :moderator))
    id = replied(ann, thread_of(started(joined("bo"), "Pay", "One")), "Two")
    _ = replied(cy, 1, "Three", to: 2)
    mo.send(Server.moderation.give_strike(id, :attack, "Rude.", true))
    (thread, case) = (cy.open_tab("/threads/1"), mo.open_tab("/moderation/1/2"))
    (quote, alias) = (css("#post-3 .replied-to"), alias_on(cy, id))
    expect thread.texts(quote) == ["{alias}: Hidden by a moderator."]
    expect case.texts(css(".post .badge")) == ["Hidden"] and case.is_visible("Show post again")
    case.click("Lift…")
    expect case.is_visible(show_again)
    case.click("Cancel")

    ann.send(Server.posting.withdraw(id))
    let_screens_catch_up()
    expect thread.texts(css(".words")) == ["One", "Withdrawn by its writer.", "Three"]
    expect thread.texts(quote) == ["{alias}: Withdrawn by its writer."]
    expect case.texts(css(".words")) == ["Two"] and case.texts(css(".post .badge")) == ["Withdrawn"]
    expect not case.is_visible("Show post again")
    case.click("Lift…")
    expect case.is_visible("Lift strike") and not case.is_visible(show_again)
  })
}

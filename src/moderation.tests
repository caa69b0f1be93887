import tasks
import test_tabs
import server/scenarios { kill, move_clock, start, wait }
import ../share/post_ids { thread_of }
import ./helpers {
  contested, invited, is_paused, joined, post_as_seen, replied, ruled, signed_in, started,
  strike_on, struck,
}
import ./main { play }
import ./my_strikes
import ./people

test "strikes under three aliases pause their writer for a week, and nobody else" with scenarios {
  play(() => {
    (ann, bo, mo) = (joined("ann"), joined("bo"), joined("mo", :moderator))
    pay = struck(mo, started(ann, "Pay"))
    _ = struck(mo, replied(bo, thread_of(pay)))
    _ = struck(mo, replied(ann, thread_of(started(bo, "Desks"))))
    expect not is_paused(ann)

    _ = struck(mo, started(ann, "Lunch"))
    kill()
    start([])
    expect is_paused(ann) and not is_paused(bo)
    expect started(ann, "A new mask") fails e and e.kind is :forbidden
    wait(168h - 1m)
    expect is_paused(ann)
    wait(1m)
    expect not is_paused(ann)
  })
}

test "a strike or a lift from when the clock was fast doesn't let its writer off later ones"
    with scenarios {
  play(() => {
    (ann, mo) = (joined("ann"), joined("mo", :moderator))
    posts = ["A", "B", "C", "D"].map(title => started(ann, title))
    move_clock(24h * 20)
    _ = struck(mo, posts[0])
    if each(false, true) { ruled(mo, posts[0], :lifted) }
    move_clock(-24h * 20)

    for id in posts[1..] { _ = struck(mo, id) }
    expect is_paused(ann)
    move_clock(168h)
    expect not is_paused(ann)
  })
}

test "three moderators who strike one post at once have given one strike" with scenarios {
  play(() => {
    simulate(only: [], () => {
      ann = joined("ann")
      moderators = ["mo", "mi", "mu"].map(name => joined(name, :moderator))
      pay = started(ann, "Pay")
      _ = tasks.map_index(3, i => struck(moderators[i], pay))
      _ = struck(moderators[0], replied(ann, thread_of(pay)))
      expect not is_paused(ann)
      _ = struck(moderators[0], replied(ann, thread_of(pay)))
      expect is_paused(ann)
    })
  })
}

test "striking a post again after the pause doesn't bring its strike back" with scenarios {
  play(() => {
    (ann, mo, mi) = (joined("ann"), joined("mo", :moderator), joined("mi", :moderator))
    posts = ["A", "B", "C"].map(title => struck(mo, started(ann, title)))
    wait(169h)
    for id in posts { _ = struck(mi, id) }
    expect not is_paused(ann)
  })
}

test "a strike takes a moderator, someone else's post and a reason" with scenarios {
  play(() => {
    (ann, mo) = (joined("ann"), joined("mo", :moderator))
    (anns, mos) = (started(ann, "Pay"), started(mo, "Desks"))
    expect struck(ann, mos) fails e and e.message == "Only moderators can do that."
    expect struck(mo, mos) fails e and e.message.starts_with("This is your own post")
    expect struck(mo, (9, 1)) fails e and e.kind is :not_found
    no_reason = mo.with_header("idempotency-key", "k1")
      .post("/_calls/moderation/give_strike", `{"id":[1,1],"ground":"attack","note":" "}`)
    expect no_reason.contains("Say why")
    expect struck(mo, struck(mo, anns)) fails e and e.message.starts_with("You've already")
  })
}

test "a paused writer contests, and the pause ends only when a strike is lifted" with scenarios {
  play(() => {
    (ann, mo, mi) = (joined("ann"), joined("mo", :moderator), joined("mi", :moderator))
    posts = ["A", "B", "C"].map(title => struck(mo, started(ann, title)))
    for id in posts { _ = contested(ann, id) }
    ruled(mi, posts[0], :upheld)
    expect is_paused(ann)
    ruled(mo, posts[1], :lifted)
    expect not is_paused(ann)
    expect struck(mi, posts[1]) fails e
      and e.message == "This post's strike has already been lifted."
    expect ruled(mi, posts[1], :upheld) fails e and e.message.ends_with("already been lifted.")
  })
}

test "whoever gave a strike leaves two days for a second opinion, and its writer never decides"
    with scenarios {
  play(() => {
    (mo, mi) = (joined("mo", :moderator), joined("mi", :moderator))
    id = struck(mo, started(mi, "Pay"))
    expect ruled(mo, id, :upheld) fails e and e.message == "This strike hasn't been contested."
    wait(72h)
    _ = contested(mi, id)
    expect ruled(mi, id, :lifted) fails e and e.message.starts_with("This is your own post")
    lifting = Server.moderation.decide(id, Seen.of(strike_on(mo, id)), :lifted, "Fine.")
    expect joined("bo").send(lifting) fails e and e.kind is :forbidden
    wait(48h - 1m)
    expect ruled(mo, id, :upheld) fails e and e.message.starts_with("You gave this strike")
    wait(1m)
    ruled(mo, id, :upheld)
    ruled(mo, id, :lifted)
  })
}

test "of two moderators who decide a contest at once, the second is refused" with scenarios {
  play(() => {
    simulate(only: [], () => {
      (ann, mo) = (joined("ann"), joined("mo", :moderator))
      judges = [joined("mi", :moderator), joined("mu", :moderator)]
      id = contested(ann, struck(mo, started(ann, "Pay")))
      seen = strike_on(mo, id)
      replies = tasks.map_index(
        2,
        i => judges[i].post_call(
          Server.moderation.decide(id, Seen.of(seen), Verdict.all[i], "So.")
        ),
      )
      saved = strike_on(mo, id).ruling?.verdict
      for i, reply in replies { expect (reply.status() == 200) == (saved == Verdict.all[i]) }
      expect saved is not none
    })
  })
}

test "a strike is saved once, even if the server crashes or its disk fails" with scenarios {
  play(() => {
    (ann, mo) = (joined("ann"), joined("mo", :moderator))
    striking = Server.moderation.give_strike(started(ann, "Pay"), :attack, "Rude.")
    same_call = mo.with_header("idempotency-key", "first-strike")
    _ = simulate(() => same_call.post_call(striking))
    same_call.send(striking)
    expect ann.send(Server.my_strikes.record()).strikes.map(mine => mine.strike.reasons.size) == [1]
  })
}

test "a moderator who is paused can still moderate, but one who is demoted can't" with scenarios {
  play(() => {
    (admin, (mo, account)) = (signed_in("admin"), invited("mo", :moderator))
    for title in ["A", "B", "C"] { _ = struck(admin, started(mo, title)) }
    expect is_paused(mo)
    _ = struck(mo, started(admin, "D"))
    admin.send(Server.people.set_role(account, :member))
    expect struck(mo, started(admin, "E")) fails e and e.message == "Only moderators can do that."
  })
}

test "a moderator hides a post and shows it again, and its writer can't" with scenarios, test_tabs {
  play(() => {
    (mi, bo, mo) = (joined("mi", :moderator), joined("bo"), joined("mo", :moderator))
    id = replied(mi, thread_of(started(bo, "Pay")), "That's Sam.")
    tab = mo.open_tab("/threads/1")
    tab.click("More for post 2")
    tab.click("Hide post")
    expect post_as_seen(bo, id).body is :hidden
    for other in [copy mi, copy bo] {
      expect other.send(Server.moderation.set_hidden(id, false)) fails e and e.kind is :forbidden
    }

    tab.click("Open in moderation")
    tab.click("Show post again")
    expect post_as_seen(bo, id).body == :words("That's Sam.")
    tab.click("Give a strike…")
    tab.click("Unmasking")
    tab.type("Reason, which the writer will read", "No guessing.")
    tab.click("Hide the post too")
    tab.click("Give strike")
    expect post_as_seen(bo, id).body is :hidden
    expect mi.open_tab("/threads/1").is_enabled("Withdraw post 2")
  })
}

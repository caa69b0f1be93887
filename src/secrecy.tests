// Each `two_worlds` test plays a scene twice, changing only a secret. The outsiders then try every
// query and mutation, including any that's added later, and it fails if a reply differs by a byte.
import calls { Seen }
import test_tabs
import server/scenarios { Reply, TestClient, move_clock }
import server/two_worlds
import ../share/post_ids
import ./agreeing
import ./answering
import ./asking
import ./desk
import ./discussion
import ./helpers {
  answered, asked, disable_and_enable, id_of, in_office, invited, is_paused, joined, replied, ruled,
  signed_in, started, struck,
}
import ./main { play }
import ./moderation
import ./my_notice
import ./my_strikes
import ./people
import ./posting
import ./reports
import ./threads

test "not even an admin can tell who is behind an alias, or which go together" with scenarios {
  set_time_limit(5m)
  two_worlds.run(play, worlds => {
    (ann, bo, cy, admin) = (joined("ann"), joined("bo"), joined("cy"), signed_in("admin"))
    _ = struck(admin, started(ann, "Pay"))
    starting = Server.posting.start("Desks", :culture, "Too few.")
    _ = worlds.secretly_either(
      owner: ann,
      outsiders: [copy admin, cy],
      () => ann.post_call(starting),
      () => bo.post_call(starting),
    )
    ruled(admin, struck(admin, (2, 1)), :lifted)
  })
}

test "nobody else can tell that a strike was someone's third" with scenarios {
  set_time_limit(5m)
  two_worlds.run(play, worlds => {
    (ann, bo, admin) = (joined("ann"), joined("bo"), signed_in("admin"))
    for title in ["Pay", "Desks"] { _ = struck(admin, started(ann, title)) }
    _ = worlds.secretly_either(
      owner: ann,
      outsiders: [copy admin],
      () => post_twice(ann),
      () => post_twice(bo),
    )

    // In just one of the worlds, these pause Ann, free her, and pause her again.
    ruled(admin, struck(admin, (3, 1)), :lifted)
    _ = struck(admin, (3, 2))
  })
}

fn post_twice(writer: TestClient) -> Reply {
  (thread, _) = started(writer, "Lunch")
  writer.post_call(Server.posting.reply(thread, none, "It's too short."))
}

test "other members can't tell that a post has a strike" with scenarios {
  set_time_limit(5m)
  two_worlds.run(play, worlds => {
    (ann, bo, mo) = (joined("ann"), joined("bo"), joined("mo", :moderator))
    striking = Server.moderation.give_strike(started(ann, "Pay"), :attack, "Rude.")
    _ = worlds.secretly(owner: ann, outsiders: [bo], () => mo.post_call(striking))
  })
}

test "a moderator can't tell that a contest is being held back" with scenarios {
  set_time_limit(5m)
  two_worlds.run(play, worlds => {
    (ann, mo) = (joined("ann"), joined("mo", :moderator))
    id = struck(mo, started(ann, "Pay"))
    _ = worlds.secretly(
      owner: ann,
      outsiders: [copy mo],
      () => ann.post_call(Server.my_strikes.contest(id, true, "Unfair.")),
    )
    expect ruled(mo, id, :upheld) fails e and e.message == "This strike hasn't been contested."

    // This shows two_worlds a decision that's accepted, so that it can try others like it.
    ruled(mo, struck(mo, started(ann, "Desks")), :lifted)
  })
}

// word_secrecy.stet proves this of the queries, so this is mainly for the mutations.
test "nobody can tell what a withdrawn post said, and no member what a hidden one does"
    with scenarios {
  set_time_limit(5m)
  is_hidden = each(false, true)
  two_worlds.run(play, worlds => {
    (ann, bo, mo) = (joined("ann"), joined("bo"), joined("mo", :moderator))
    _ = worlds.secretly_either(
      owner: ann,
      outsiders: if is_hidden { [copy bo] } else { [copy bo, copy mo] },
      () => ann.post_call(Server.posting.start("Zebra", :pay, "By the zebra.")),
      () => ann.post_call(Server.posting.start("Giraffe", :pay, "Near the giraffe.")),
    )
    _ = ann.send(Server.discussion.read(1))

    if is_hidden {
      mo.send(Server.moderation.set_hidden((1, 1), true))
    } else {
      ann.send(Server.posting.withdraw((1, 1)))
    }

    _ = struck(mo, replied(bo, 1, "What did it say?", to: 1))
  })
}

test "nobody can tell who agreed with a post, reported it or gave it a strike" with scenarios {
  set_time_limit(5m)
  two_worlds.run(play, worlds => {
    (ann, mo, mi) = (joined("ann"), joined("mo", :moderator), joined("mi", :moderator))
    (admin, id) = (signed_in("admin"), started(ann, "Pay"))
    show_how_to_withdraw(admin)
    _ = worlds.secretly_either(
      owner: mo,
      outsiders: [ann, admin],
      () => react(mo, id),
      () => react(mi, id),
    )
  })
}

// This shows two_worlds how to withdraw an invitation, and leaves it one to try.
fn show_how_to_withdraw(admin: TestClient) {
  _ = admin.send(Server.people.invite("di@example.com ed@example.com"))
  admin.send(Server.people.withdraw(id_of(admin, "di")))
}

fn react(moderator: TestClient, id: post_ids.PostId) -> Reply {
  moderator.send(Server.agreeing.set(struck(moderator, id), true))
  moderator.post_call(Server.reports.send(id, :attack))
}

test "not even the admin who disabled someone can tell that they've dismissed the notice"
    with scenarios {
  set_time_limit(5m)
  two_worlds.run(play, worlds => {
    (admin, ann, (_, bo_id)) = (signed_in("admin"), joined("ann"), invited("bo"))
    show_how_to_withdraw(admin)
    disable_and_enable(admin, bo_id)
    bo = signed_in("bo")
    _ = worlds.secretly(
      owner: bo,
      outsiders: [copy admin, copy ann],
      () => bo.post_call(Server.my_notice.dismiss(1)),
    )
    ruled(admin, struck(admin, started(ann, "Pay")), :lifted)
  })
}

test "nobody can tell that an office-holder answered their own thread, or did it while paused"
    with scenarios {
  set_time_limit(5m)
  two_worlds.run(play, worlds => {
    (hana, bo, cy) = (in_office("hana"), joined("bo"), joined("cy"))
    (mo, admin) = (joined("mo", :moderator), signed_in("admin"))
    outsiders = [cy, copy mo, copy admin]
    show_how_to_withdraw(admin)
    _ = worlds.secretly_either(
      owner: hana,
      outsiders: outsiders,
      () => ask_and_resolve_while_paused(hana, hana, mo),
      () => ask_and_resolve_while_paused(bo, hana, mo),
    )
    for outsider in outsiders {
      _ = outsider.send(Server.threads.list(:pay, "looking", :active, 1, :resolved))
    }

    ruled(mo, (2, 1), :lifted)
  })
}

fn ask_and_resolve_while_paused(starter: TestClient, holder: TestClient, mo: TestClient) -> Reply {
  thread = asked(starter)
  for title in ["A", "B", "C"] { _ = struck(mo, started(starter, title)) }
  expect is_paused(starter)
  _ = answered(holder, thread)
  starter.post_call(Server.asking.resolve(thread, [1]))
}

test "not even its writer can tell that an answer has been read" with scenarios {
  set_time_limit(5m)
  two_worlds.run(play, worlds => {
    (ann, hana) = (joined("ann"), in_office("hana", :moderator))
    _ = answered(hana, asked(ann))
    _ = worlds.secretly(
      owner: ann,
      outsiders: [copy hana],
      () => ann.post_call(Server.asking.mark_read(1, [1])),
    )
    ruled(hana, struck(hana, (1, 1)), :lifted)
  })
}

test "no member can tell what a hidden answer said, who signed it, or when" with scenarios {
  set_time_limit(5m)
  two_worlds.run(play, worlds => {
    (ann, hana, ivo) = (joined("ann"), in_office("hana"), in_office("ivo"))
    (mo, thread) = (joined("mo", :moderator), asked(ann))
    _ = worlds.secretly_either(
      owner: mo,
      outsiders: [copy ann],
      () => answer_within_three_hours(hana, 1h, "By the zebra."),
      () => answer_within_three_hours(ivo, 2h, "Near the giraffe."),
    )
    _ = mo.send(Server.desk.answer_case((thread, 1)))
    mo.send(Server.moderation.set_answer_hidden((thread, 1), true))

    // These show two_worlds some requests that are accepted, so that it can try others like them.
    ann.send(Server.my_strikes.contest(struck(mo, (thread, 1)), false, "Unfair."))
    other = answered(hana, asked(ann))
    ann.send(Server.reports.send_for_answer(other, :attack))
    mo.send(Server.reports.dismiss_for_answer(other, Seen.of([:attack])))
  })
}

fn answer_within_three_hours(holder: TestClient, delay: Duration, text: Str) -> Reply {
  move_clock(delay)
  reply = holder.post_call(Server.answering.answer(1, text))
  move_clock(3h - delay)
  reply
}

test "a half-written post isn't left on the device" with scenarios, test_tabs {
  play(() => {
    tab = joined("ann").open_tab("/new")
    tab.type("Your post", "My manager")
    tab.reload()
    expect tab.value("Your post") == "" and not tab.screen().contains("My manager")
  })
}

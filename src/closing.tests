// Closing one's own account for good.
import tasks
import test_tabs { BrowserTab, css, open_tab }
import server/scenarios { TestClient, anonymous, checkpoint, kill, set_peer, start, wait }
import ../share/house_rules { Verdict }
import ../share/post_ids { thread_of }
import ./account
import ./desk
import ./helpers {
  answered, badges, contested, count_warnings, in_office, invited, is_paused, joined, mailed_code,
  replied, ruled, sign_in_by_form, signed_in, started, strike_on, struck,
}
import ./main { play }
import ./nav
import ./people
import ./reset

fn close_account(owner: TestClient) { owner.send(Server.closing.close("a-password")) }

fn can_sign_in(name: Str, password: Str = "a-password") -> Bool {
  anonymous().post_call(Server.account.sign_in("{name}@example.com", password)).status() == 200
}

fn statuses(admin: TestClient) -> List<(Text, Text)> {
  admin.send(Server.people.list()).map(it => (it.email, Text(it.status.label))).sorted()
}

fn close_by_form(tab: BrowserTab, password: Str) {
  tab.type("Current password", password)
  tab.click("Close my account")
}

fn begin_closing(tab: BrowserTab) {
  tab.click("Account")
  tab.click("Close my account…")
}

test "once Gi has closed her account, no device, password or mailed link gets in"
    with scenarios, test_tabs {
  set_time_limit(2m)
  play(() => {
    (gi, ann) = (joined("gi"), joined("ann"))
    _ = started(gi, "Pay")
    _ = replied(gi, thread_of(started(ann, "Desks")))
    anns_screens = ["/", "/threads/1", "/threads/2"].map(address => ann.open_tab(address))
    before = anns_screens.map(it => it.screen())
    (tab, phone, asking) = (gi.open_tab("/"), signed_in("gi"), checkpoint())
    anonymous().send(Server.reset.send_link("gi@example.com"))
    code = mailed_code("gi", asking)

    begin_closing(tab)
    expect tab.screen().contains("This can't be undone.")
    close_by_form(tab, "a-wrong-one")
    expect tab.is_visible("That isn't your password.")
    for device in [copy gi, copy phone] { _ = device.send(Server.nav.summary()) }

    close_by_form(tab, "a-password")
    expect tab.is_visible("Your account is closed")
    for device in [gi, phone] {
      expect device.send(Server.nav.summary()) fails e and e.kind is :signed_out
    }

    expect anonymous().send(Server.reset.set_password(code, "another-password")) fails _
    (manager, since) = (open_tab("/", browser: "manager"), checkpoint())
    sign_in_by_form(manager, "gi", "a-password")
    expect not manager.is_visible("Account")

    wait(11m)  // One link is sent every ten minutes at most.
    manager.click("Forgot your password?")
    manager.type("Email", "gi@example.com")
    manager.click("Send a link")
    expect manager.screen().contains("If that address has an account, a link is on its way.")
    wait(1m)
    expect since.outgoing_calls("MAIL").is_empty()
    for it in anns_screens { it.reload() }
    expect anns_screens.map(it => it.screen()) == before
  })
}

fn expect_gi_stays_out(admin: TestClient, id: Str) {
  since = checkpoint()
  for is_disabled in [false, true, false] {
    expect admin.send(Server.people.set_disabled(id, is_disabled)) fails e
      and e.message == "Its owner has closed this account for good."
  }

  expect admin.send(Server.people.withdraw(id)) fails _
  expect admin.send(Server.people.invite("gi@example.com Gi@Example.com")) == 0
  anonymous().send(Server.reset.send_link("gi@example.com"))
  wait(1m)
  expect since.outgoing_calls("MAIL").is_empty() and not can_sign_in("gi")
  expect statuses(admin) == [("admin@example.com", "Active"), ("gi@example.com", "Closed")]
}

test "People lists a closed account, and offers no way back into it" with scenarios, test_tabs {
  play(() => {
    close_account(joined("gi", each(:member, :moderator)))
    tab = signed_in("admin").open_tab("/people")
    expect tab.texts(css("td .status")) == ["Active", "Closed"]
    tab.click("Change gi@example.com")
    expect tab.texts(css("[role=menuitem]")) == ["Set office…"]
  })
}

test "nobody enables or invites a closed account, even after a restart that names it as the admin"
    with scenarios {
  play(() => {
    (admin, (gi, id)) = (signed_in("admin"), invited("gi"))
    close_account(gi)
    expect_gi_stays_out(admin, id)

    kill()
    start([
      "ADMIN_EMAIL={each("gi@example.com", "GI@example.com")}",
      "ADMIN_PASSWORD=a-new-password",
    ])
    expect not can_sign_in("gi", "a-new-password")
    expect_gi_stays_out(admin, id)
  })
}

test "an admin can't close their account, and a paused writer can, whose contest still arrives"
    with scenarios, test_tabs {
  set_time_limit(2m)
  play(() => {
    (admin, ann, bo) = (signed_in("admin"), joined("ann"), joined("bo"))
    moderators = List.filled_by(7, i => joined("mo{i}", :moderator))
    posts = ["A", "B", "C"].map(title => struck(moderators[0], started(bo, title)))
    _ = contested(bo, posts[0], hold_back: true)
    expect close_account(admin) fails e and e.message.starts_with("An admin can't close")
    forms = [ann.open_tab("/new"), ann.open_tab("/threads/1")]
    expect is_paused(bo) and count_warnings(forms) == 0

    close_account(bo)
    expect count_warnings(forms) == 2 and admin.send(Server.desk.waiting()).is_empty()
    for tab in forms { tab.close() }
    wait(24h)
    expect admin.send(Server.desk.waiting()).map(it => it.post.id) == [posts[0]]
    verdict = each(Verdict.all)
    ruled(admin, posts[0], verdict)
    expect strike_on(admin, posts[0]).ruling?.verdict == verdict
  })
}

test "an admin who has been given another role can close their account" with scenarios {
  play(() => {
    (gi, id) = invited("gi", :admin)
    signed_in("admin").send(Server.people.set_role(id, :moderator))
    close_account(gi)
    expect_gi_stays_out(signed_in("admin"), id)
  })
}

test "a link that's still waiting for the mail relay isn't sent to a closed account"
    with scenarios {
  play(() => {
    gi = joined("gi")
    set_peer("smtp", :down)
    anonymous().send(Server.reset.send_link("gi@example.com"))
    wait(10s)
    is_closed = each(false, true)
    if is_closed { close_account(gi) }

    since = checkpoint()
    set_peer("smtp", :ok)
    wait(30m)
    expect since.outgoing_calls("MAIL").is_empty() == is_closed
  })
}

type Rival = enabling | promoting | resetting

test "whatever races with closing an account, it's closed just when its owner was told so"
    with scenarios {
  set_time_limit(2m)
  play(() => {
    (admin, (gi, id), since) = (signed_in("admin"), invited("gi"), checkpoint())
    anonymous().send(Server.reset.send_link("gi@example.com"))
    rival = match each(Rival.all) {
      :enabling => admin.new_call(Server.people.set_disabled(id, false))
      :promoting => admin.new_call(Server.people.set_role(id, :admin))
      :resetting =>
        anonymous().new_call(Server.reset.set_password(mailed_code("gi", since), "a-password"))
    }

    calls = [gi.new_call(Server.closing.close("a-password")), rival]
    replies = simulate(only: [], () => tasks.map_index(2, i => calls[i].send()))
    is_closed = replies[0].status() == 200
    expect is_closed or replies[1].status() == 200
    expect can_sign_in("gi") != is_closed
    expect statuses(admin)[1].1 == if is_closed { "Closed" } else { "Active" }
  })
}

test "an account is closed or left as it was, even if the server crashes or its disk fails"
    with scenarios {
  play(() => {
    gi = joined("gi")
    reply = simulate(() => gi.post_call(Server.closing.close("a-password")))
    is_closed = not can_sign_in("gi")
    expect is_closed or reply.end != :status(200)
    expect statuses(signed_in("admin"))[1].1 == if is_closed { "Closed" } else { "Active" }
  })
}

test "a closed account keeps its role and office, and its answer outlasts that office"
    with scenarios, test_tabs {
  play(() => {
    (ann, hana) = (joined("ann"), in_office("hana", :moderator))
    _ = answered(hana, thread_of(started(ann, "Pay")))
    close_account(hana)
    door = open_tab("/", browser: "hana's phone")
    sign_in_by_form(door, "hana", "a-password")
    expect door.is_visible("That account has been disabled.")

    (tab, her_cells) = (signed_in("admin").open_tab("/people"), css("tbody tr:last-child > *"))
    expect tab.texts(her_cells)[..4]
      == ["hana@example.com", "Moderator", "Head of People", "Closed"]
    tab.click("Change hana@example.com")
    expect tab.texts(css("[role=menuitem]")) == ["Set office…", "Remove office"]
    tab.click("Remove office")
    expect tab.texts(her_cells)[..4] == ["hana@example.com", "Moderator", "", "Closed"]

    thread = ann.open_tab("/threads/1")
    expect thread.texts(css(".signature > *")) == ["Head of People", "hana@example.com"]
    expect badges(thread) == ["Answered"]
  })
}

// Closing one's own account for good.
import test_tabs { BrowserTab, open_tab }
import server/scenarios { anonymous, checkpoint, wait }
import ./account { mailed_code, sign_in_by_form, signed_in }
import ./main { play }
import ./nav
import ./people { joined }
import ./posting { replied, started }
import ./reset

fn close_by_form(tab: BrowserTab, password: Str) {
  tab.type("Current password", password)
  tab.click("Close my account")
}

fn begin_closing(tab: BrowserTab) {
  tab.click("Account")
  tab.click("Close my account…")
}

test "once Gi has closed her account, no device, password or mailed link gets in"
    with scenarios, test_tabs {
  set_time_limit(2m)
  play(() => {
    (gi, ann) = (joined("gi"), joined("ann"))
    _ = started(gi, "Pay")
    _ = replied(gi, started(ann, "Desks"))
    anns_screens = ["/", "/threads/1", "/threads/2"].map(address => ann.open_tab(address))
    before = anns_screens.map(it => it.screen())
    (tab, phone, asking) = (gi.open_tab("/"), signed_in("gi"), checkpoint())
    anonymous().send(Server.reset.send_link("gi@example.com"))
    code = mailed_code("gi", asking)

    begin_closing(tab)
    expect tab.screen().contains("This can't be undone.")
    close_by_form(tab, "a-wrong-one")
    expect tab.is_visible("That password is wrong.")
    for device in [copy gi, copy phone] { _ = device.send(Server.nav.summary()) }

    close_by_form(tab, "a-password")
    expect tab.is_visible("Your account is closed")
    for device in [gi, phone] {
      expect device.send(Server.nav.summary()) fails e and e.kind is :signed_out
    }

    expect anonymous().send(Server.reset.set_password(code, "another-password")) fails _
    (manager, since) = (open_tab("/", browser: "manager"), checkpoint())
    sign_in_by_form(manager, "gi", "a-password")
    expect not manager.is_visible("Account")

    wait(11m)  // One link is sent every ten minutes at most.
    manager.click("Forgot your password?")
    manager.type("Email", "gi@example.com")
    manager.click("Send a link")
    expect manager.screen().contains("If that address has an account, a link is on its way.")
    wait(1m)
    expect since.outgoing_calls("MAIL").is_empty()
    for it in anns_screens { it.reload() }
    expect anns_screens.map(it => it.screen()) == before
  })
}

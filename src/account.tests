import test_tabs { open_tab }
import server/scenarios
import ./helpers { joined, sign_in_by_form }
import ./main { play }

test "signing in takes the right password, which its owner can change" with scenarios, test_tabs {
  play(() => {
    (_, tab) = (joined("ann"), open_tab("/"))
    sign_in_by_form(tab, "ann", "a-wrong-one")
    expect tab.is_visible("Those details don't match an account.")
    sign_in_by_form(tab, "ann", "a-password")
    tab.visit("/account")
    tab.type("Current password", "a-password")
    tab.type("New password", "another-password")
    tab.click("Change password")
    expect tab.is_visible("Your password has been changed.")
  })
}

test "a visitor is told what the forum is, and lands where they were going"
    with scenarios, test_tabs {
  play(() => {
    (_, tab) = (joined("ann"), open_tab("/guide"))
    expect tab.is_visible("Moderators see masks too") and not tab.is_visible("House rules")
    sign_in_by_form(tab, "ann", "a-password")
    expect tab.is_visible("House rules") and tab.is_visible("What a mask can't hide")
  })
}

import test_tabs
import server/scenarios { anonymous, checkpoint }
import ./helpers {
  count_warnings, invited, is_paused, joined, mailed_code, signed_in, started, struck,
}
import ./main { play }
import ./people
import ./reset

test "both forms warn while fewer than ten people can sign in" with scenarios, test_tabs {
  play(() => {
    (admin, ann, bo, (_, cy_id)) = (signed_in("admin"), joined("ann"), joined("bo"), invited("cy"))
    for i in 0..5 { _ = joined("mo{i}", :moderator) }
    since = checkpoint()
    for i in 0..5 { _ = admin.send(Server.people.invite("new{i}@example.com")) }

    replying = ann.open_tab("/new")
    replying.type("Title", "Pay")
    replying.type("Your post", "It's low.")
    replying.click("Post thread")
    replying.type("Your reply", "Very low.")
    forms = [copy replying, ann.open_tab("/new")]
    expect count_warnings(forms) == 2 and replying.is_enabled("Post reply")

    anonymous().send(Server.reset.set_password(mailed_code("new0", since), "a-password"))
    expect count_warnings(forms) == 0
    for title in ["A", "B", "C"] { _ = struck(admin, started(bo, title)) }
    expect is_paused(bo) and count_warnings(forms) == 0

    admin.send(Server.people.set_disabled(cy_id, true))
    expect count_warnings(forms) == 2
    admin.send(Server.people.set_disabled(cy_id, false))
    expect count_warnings(forms) == 0 and replying.value("Your reply") == "Very low."
  })
}

test "a visitor can't ask whether the crowd is small" with scenarios {
  play(() => {
    expect anonymous().send(Server.crowd.is_small()) fails e and e.kind is :signed_out
  })
}

import test_tabs { css }
import server/scenarios { anonymous, checkpoint }
import ./helpers { disable_and_enable, id_of, invited, joined, mailed_code, signed_in }
import ./main { play }
import ./nav
import ./people
import ./reset

test "an admin invites someone, makes them a moderator, and disables them"
    with scenarios, test_tabs {
  play(() => {
    (office, since) = (signed_in("admin").open_tab("/"), checkpoint())
    office.click("Account")
    office.click("People")
    office.click("Invite colleagues")
    office.type(
      "Email addresses",
      "ann@example.com, bo@example.com\nAnn@example.com; admin@example.com",
    )
    office.click("Invite")
    expect office.is_visible("Invited 2 people.")
    anonymous().send(Server.reset.set_password(mailed_code("ann", since), "a-password"))

    ann = signed_in("ann")
    office.click("Change ann@example.com")
    office.click("Make moderator")
    expect ann.send(Server.nav.summary()).waiting == 0
    expect office.texts(css("td .status")) == ["Active", "Active", "Invited"]
    office.click("Change ann@example.com")
    office.click("Disable")
    expect ann.send(Server.nav.summary()) fails e and e.kind is :signed_out
    office.click("Change bo@example.com")
    office.click("Withdraw invitation")
    expect office.texts(css("td .status")) == ["Active", "Disabled"]
  })
}

test "nobody is invited from a list that has a mistake in it" with scenarios {
  play(() => {
    admin = signed_in("admin")
    expect admin.send(Server.people.invite("ann@example.com bo")) fails e
      and e.message == "“bo” isn't an email address."
    expect admin.send(Server.people.invite(" , ")) fails e and e.kind is :invalid
    expect admin.send(Server.people.list()).size == 1
  })
}

test "a moderator can't list, invite, promote or disable anyone" with scenarios {
  play(() => {
    (mo, (_, id)) = (joined("mo", :moderator), invited("ann"))
    expect mo.send(Server.people.list()) fails e and e.kind is :forbidden
    expect mo.send(Server.people.invite("cy@example.com")) fails e and e.kind is :forbidden
    expect mo.send(Server.people.set_role(id, :moderator)) fails e and e.kind is :forbidden
    expect mo.send(Server.people.set_disabled(id, true)) fails e and e.kind is :forbidden
  })
}

test "an admin can disable another, even the first, but not themselves" with scenarios {
  play(() => {
    ((ann, ann_id), first) = (invited("ann", :admin), signed_in("admin"))
    ann.send(Server.people.set_disabled(id_of(ann, "admin"), true))
    expect first.send(Server.people.list()) fails e and e.kind is :signed_out
    expect ann.send(Server.people.set_disabled(ann_id, true)) fails e and e.kind is :forbidden
  })
}

test "an admin gives an office, even to themselves, and changes or removes it"
    with scenarios, test_tabs {
  play(() => {
    (_, admin) = (joined("hana"), signed_in("admin"))
    tab = admin.open_tab("/people")
    for (name, office) in [("hana", "Head of People"), ("admin", "Founder"), ("hana", "Chief")] {
      tab.click("Change {name}@example.com")
      tab.click("Set office…")
      tab.type("Office", office)
      tab.click("Save office")
    }

    expect tab.texts(css("td .office")) == ["Founder", "Chief"]
    tab.click("Change admin@example.com")
    expect not tab.is_visible("Disable") and not tab.is_visible("Make member")
    tab.click("Remove office")
    expect tab.texts(css("td .office")) == ["Chief"]
    expect admin.send(Server.people.list())
        .map(it => (it.role, it.office))
        .sorted_by(it => it.0.rank)
      == [(:member, some("Chief")), (:admin, none)]
  })
}

test "an office has 1 to 60 characters, and isn't blank" with scenarios, test_tabs {
  play(() => {
    (admin, (_, id)) = (signed_in("admin"), invited("hana"))
    admin.send(Server.people.set_office(id, "🎭".repeat(60)))
    office = each("", "  ", "x".repeat(61))
    body = "\{\"id\": \"{id}\", \"office\": \"{office}\"}"
    expect admin.post("/_calls/people/set_office", body).status() == 400

    tab = admin.open_tab("/people")
    tab.click("Change hana@example.com")
    tab.click("Set office…")
    tab.type("Office", office)
    tab.click("Save office")
    expect tab.is_visible("Enter an office of up to 60 characters.")
    expect admin.send(Server.people.list()).filter_map(it => it.office) == ["🎭".repeat(60)]
  })
}

test "an invitee's office goes with their invitation" with scenarios {
  play(() => {
    (admin, invitation) = (signed_in("admin"), Server.people.invite("hana@example.com"))
    _ = admin.send(invitation)
    id = id_of(admin, "hana")
    admin.send(Server.people.set_office(id, "Head of People"))
    admin.send(Server.people.withdraw(id))
    expect admin.send(Server.people.set_office(id, "Chief")) fails e and e.kind is :not_found
    _ = admin.send(invitation)
    expect admin.send(Server.people.list()).all(it => it.office is none)
  })
}

test "an invitee who is disabled and enabled needs a new link, and is then told of the disabling"
    with scenarios, test_tabs {
  play(() => {
    (admin, invitation) = (signed_in("admin"), Server.people.invite("ed@example.com"))
    at_first = checkpoint()
    _ = admin.send(invitation)
    old_code = mailed_code("ed", at_first)
    disable_and_enable(admin, id_of(admin, "ed"))
    expect admin.open_tab("/people").texts(css("td .status")) == ["Active", "Invited"]
    expect anonymous().send(Server.reset.set_password(old_code, "a-password")) fails e
      and e.message == "This link has been used or has expired."

    since = checkpoint()
    expect admin.send(invitation) == 1
    anonymous().send(Server.reset.set_password(mailed_code("ed", since), "a-password"))
    expect signed_in("ed").open_tab("/").texts(css(".disablings li"))
      == ["On Mar 1, 2027, by admin@example.com"]
  })
}

test "up to 200 people are invited at once, and a repeated address counts once" with scenarios {
  play(() => {
    (admin, addresses) = (signed_in("admin"), List.filled_by(201, i => "new{i}@example.com"))
    expect admin.send(Server.people.invite(addresses.join("\n"))) fails e
      and e.message == "Enter from 1 to 200 addresses."
    expect admin.send(Server.people.list()).size == 1

    pasted = addresses[..200].join("\n") + "\nNew0@example.com"
    expect admin.send(Server.people.invite(pasted)) == 200
    expect admin.send(Server.people.list()).count(it => it.status is :invited) == 200
  })
}

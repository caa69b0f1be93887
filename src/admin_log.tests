import server/scenarios { Checkpoint, checkpoint, wait }
import ./helpers { disable_and_enable, id_of, invited, signed_in }
import ./main { play }
import ./my_notice
import ./people

// The rest of each line that begins with this account.
fn said_of(account: Str, since: Checkpoint) -> List<Text> {
  wait(1s)
  since.log_lines().filter_map(line => Text(try line.cut_text("app: {account} ").1))
}

test "the log names the admin behind each change to an account, and that account" with scenarios {
  play(() => {
    ((admin, admin_id), (_, bo_id), since) = (invited("ann", :admin), invited("bo"), checkpoint())
    _ = admin.send(Server.people.invite("bo@example.com cy@example.com di@example.com"))
    (cy_id, di_id) = (id_of(admin, "cy"), id_of(admin, "di"))
    admin.send(Server.people.withdraw(cy_id))
    admin.send(Server.people.set_role(bo_id, :moderator))
    admin.send(Server.people.set_office(bo_id, "Head of People"))
    admin.send(Server.people.set_office(bo_id, none))
    disable_and_enable(admin, bo_id)
    expect said_of(admin_id, since) == [
      "couldn't invite the existing account {bo_id}",
      "invited {cy_id}",
      "invited {di_id}",
      "withdrew the invitation of {cy_id}",
      "gave the role moderator to {bo_id}",
      "gave an office to {bo_id}",
      "removed the office of {bo_id}",
      "disabled {bo_id}",
      "enabled {bo_id}",
    ]
  })
}

test "the log names whoever is refused a change to an account, even an admin" with scenarios {
  play(() => {
    ((ann, ann_id), since) = (invited("ann", each(:member, :moderator, :admin)), checkpoint())
    tries = [
      ("invite", ann.post_call(Server.people.invite("bo"))),
      ("withdraw", ann.post_call(Server.people.withdraw(ann_id))),
      ("set_role", ann.post_call(Server.people.set_role(ann_id, :moderator))),
      ("set_office", ann.post_call(Server.people.set_office("nobody", "Head of People"))),
      ("set_disabled", ann.post_call(Server.people.set_disabled(ann_id, true))),
      ("set_disabled", ann.post_call(Server.people.set_disabled("nobody", false))),
    ]
    expect said_of(ann_id, since) == tries.map(
      ((name, reply)) => "was refused /_calls/people/{name}, with status {reply.status()}"
    )
  })
}

test "the log names a member who tries to disable another, but not one who dismisses a notice"
    with scenarios {
  play(() => {
    ((ann, ann_id), (_, cy_id)) = (invited("ann"), invited("cy"))
    disable_and_enable(signed_in("admin"), cy_id)
    (cy, since) = (signed_in("cy"), checkpoint())
    cy.send(Server.my_notice.dismiss(1))
    expect ann.send(Server.people.set_disabled(cy_id, true)) fails e and e.kind is :forbidden
    expect said_of(ann_id, since) == ["was refused /_calls/people/set_disabled, with status 403"]
    expect not since.was_logged(cy_id) and not since.was_logged("my_notice")
  })
}

test "the log names a member or a moderator who tries to give themselves an office" with scenarios {
  play(() => {
    ((ann, ann_id), since) = (invited("ann", each(:member, :moderator)), checkpoint())
    expect ann.send(Server.people.set_office(ann_id, "Chief")) fails e and e.kind is :forbidden
    expect said_of(ann_id, since) == ["was refused /_calls/people/set_office, with status 403"]
    expect signed_in("admin").send(Server.people.list()).all(it => it.office is none)
  })
}

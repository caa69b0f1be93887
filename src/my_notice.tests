import tasks
import test_tabs { css }
import server/scenarios { kill, move_clock, start, wait }
import ./helpers {
  disable_and_enable, invited, joined, let_screens_catch_up, sign_in_by_form, signed_in,
}
import ./main { play }
import ./people

fn notice_of(name: Str) -> Notice { signed_in(name).send(Server.my_notice.read()) }

test "someone who was disabled is told each day and admin, until they dismiss it"
    with scenarios, test_tabs {
  play(() => {
    (admin, ann, (_, bo_id)) = (signed_in("admin"), joined("ann"), invited("bo"))
    disable_and_enable(admin, bo_id)
    move_clock(48h)
    disable_and_enable(admin, bo_id)
    kill()
    start([])

    expect notice_of("bo").disablings.size == 2
    (tab, office) = (signed_in("bo").open_tab("/"), admin.open_tab("/people"))
    expect tab.texts(css(".disablings li"))
      == ["On Mar 1, 2027, by admin@example.com", "On Mar 3, 2027, by admin@example.com"]
    expect tab.has_text(css(".disablings"), "can be used to test who is behind an alias")
    expect ann.open_tab("/").count(css(".disablings")) == 0

    before = office.screen()
    tab.click("Dismiss notice")
    let_screens_catch_up()
    expect tab.count(css(".disablings")) == 0 and office.screen() == before
    expect notice_of("bo").disablings.is_empty()
  })
}

test "a tab that was open all along has the notice once its owner signs in again"
    with scenarios, test_tabs {
  play(() => {
    (bo, bo_id) = invited("bo")
    tab = bo.open_tab("/new")
    disable_and_enable(signed_in("admin"), bo_id)
    wait(1m)
    sign_in_by_form(tab, "bo", "a-password")
    expect tab.texts(css(".disablings li")) == ["On Mar 1, 2027, by admin@example.com"]
  })
}

test "a dismissal clears only what its notice showed, even if it's late or comes twice"
    with scenarios {
  play(() => {
    (admin, ann, (_, bo_id)) = (signed_in("admin"), joined("ann", :admin), invited("bo"))
    disable_and_enable(admin, bo_id)
    dismissal = Server.my_notice.dismiss(notice_of("bo").total)
    disable_and_enable(ann, bo_id)

    bo = signed_in("bo")
    _ = tasks.map_index(2, _ => bo.send(dismissal))
    for total in [0, 3] { bo.send(Server.my_notice.dismiss(total)) }
    ann.send(Server.my_notice.dismiss(2))
    expect notice_of("bo").disablings.map(it => it.admin_email) == ["ann@example.com"]
  })
}

test "a disabling that's refused, or finds the account disabled already, adds nothing"
    with scenarios {
  play(() => {
    ((ann, ann_id), (_, bo_id)) = (invited("ann", :admin), invited("bo"))
    expect disable_and_enable(ann, ann_id) fails e and e.kind is :forbidden
    expect notice_of("ann").total == 0

    admins = [signed_in("admin"), ann]
    for is_disabled in [false, true, false] {
      _ = tasks.map_index(2, i => admins[i].send(Server.people.set_disabled(bo_id, is_disabled)))
    }

    expect notice_of("bo").total == 1
  })
}

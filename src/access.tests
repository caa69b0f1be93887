import server/access_test { Customer }
import server/scenarios { anonymous }
import server/two_worlds
import ./helpers { answered, disable_and_enable, invited, joined, signed_in, started, struck }
import ./main { play }
import ./people
import ./reports

// This fails if a user can see or change what's another's, or use what's only for moderators or
// admins. It finds each export by itself. What every member shares is listed here, and
// secrecy.tests checks what those routes give away.
test "each route keeps users apart" with scenarios {
  set_time_limit(5m)
  access_test.run(play, set_up_users, [
    :shared("/_calls/agreeing/*"),
    :shared("/_calls/answering/*"),
    :shared("/_calls/asking/*"),
    :shared("/_calls/crowd/*"),
    :shared("/_calls/discussion/*"),
    :shared("/_calls/nav/*"),
    :shared("/_calls/posting/*"),
    :shared("/_calls/reports/send"),
    :shared("/_calls/reports/send_for_answer"),
    :shared("/_calls/reset/*"),
    :shared("/_calls/threads/*"),
  ])
}

test "only admins can tell what a member's email address is" with scenarios {
  set_time_limit(5m)
  two_worlds.run(play, worlds => {
    (admin, (bo, _)) = (signed_in("admin"), invited("bo"))
    _ = worlds.secretly_either(
      owner: admin,
      outsiders: [bo, anonymous()],
      () => admin.post_call(Server.people.invite("ann@example.com")),
      () => admin.post_call(Server.people.invite("amy@example.com")),
    )
  })
}

// What needs no account comes after `except`, so that a route that's added later is tested too.
const needs_an_account = """
  /_calls/* except /_calls/account/sign_in /_calls/reset/* /_calls/session /_calls/sign_out
  """

// This is called for each of two users, on one server. If the test can't make an export work, it
// prints a line to add here, and a release waits for that.
fn set_up_users(name: Str) -> Customer {
  ((_, user_id), signed_out, admin) = (invited(name), joined("old-{name}"), signed_in("admin"))
  expect signed_out.post("/_calls/sign_out", "").status() == 204
  (leaver, leaver_id) = invited("left-{name}", :admin)
  disable_and_enable(leaver, user_id)
  user = signed_in(name)
  (thread, _) = struck(admin, started(user, "By {name}"))
  for id in [user_id, copy leaver_id] { admin.send(Server.people.set_office(id, "Head of People")) }
  _ = answered(user, thread)
  user.send(Server.reports.send_for_answer(answered(leaver, thread), :attack))
  admin.send(Server.people.set_disabled(leaver_id, true))
  _ = admin.send(Server.people.invite("new-{name}@example.com"))
  Customer {
    people: [user],
    staff: [copy admin],
    staff_only: [
      "/_calls/desk/*", "/_calls/moderation/*", "/_calls/people/*", "/_calls/reports/dismiss",
      "/_calls/reports/dismiss_for_answer",
    ],
    refused: [(signed_out, needs_an_account), (leaver, needs_an_account)],
  }
}

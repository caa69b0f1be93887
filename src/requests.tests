import server/scenarios
import ./main { play }

const source: Str = embed "requests.stet"

// These don't read the forum themselves, so the secrecy proofs leave them out.
const outside_the_forum: List<Text> = [
  "/*",
  "/assets/*",
  "/healthz",
  "/_calls/live",  // which only runs the queries again
  "/_calls/session",
  "/_calls/sign_out",
  "/_calls/account/address",
  "/_calls/account/change_password",
  "/_calls/account/sign_in",
  "/_calls/closing/close",
  "/_calls/crowd/is_small",
  "/_calls/people/invite",
  "/_calls/people/list",
  "/_calls/people/set_disabled",
  "/_calls/people/set_office",
  "/_calls/people/set_role",
  "/_calls/people/withdraw",
  "/_calls/reset/send_link",
  "/_calls/reset/set_password",
]

// The route /_calls/desk/log is the export `desk.log`.
fn is_called_here(route: Str) -> Bool {
  name = (route.strip_prefix("/_calls/") else return false).replace("/", ".")
  source.contains("({name}(") or source.contains("=> {name}(")
}

expect is_called_here("/_calls/my_masks/list") and not is_called_here("/_calls/masks/list")

test "the secrecy proofs cover every route of the forum" with scenarios {
  play(() => {
    routes = scenarios.served_routes().map(((_, route)) => route)
    left_out = routes.filter(route => not is_called_here(route))
    expect left_out.sorted() == outside_the_forum.sorted()
  })
}

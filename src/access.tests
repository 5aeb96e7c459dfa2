import server/access_test { Customer }
import server/scenarios { anonymous }
import server/two_worlds
import ./account { treasurer }
import ./main { play }
import ./people { invited }

// This fails if someone can see or change what's another household's, or use what's only for the
// treasurer. It finds each export by itself, so it covers those that are added later.
test "each route keeps households apart" with scenarios {
  set_time_limit(5m)
  access_test.run(play, set_up_household, [
    :shared("/_calls/reset/*"),
    :shared_reply("/_calls/progress/* /_calls/budget/current"),
  ])
}

// The test above lets a `:shared` route send anything. This one plays a scene twice, changing only
// a secret, and fails if any route then sends an outsider something different.
test "only the treasurer can tell what a member's email address is" with scenarios {
  set_time_limit(5m)
  two_worlds.run(play, worlds => {
    (office, (bo, _)) = (treasurer(), invited("bo"))
    rabbi = people.Profile { name: "Ann", role: :rabbi }
    _ = worlds.secretly_either(
      owner: office,
      outsiders: [bo, anonymous()],
      () => office.post_call(Server.people.invite(rabbi, "ann@example.com")),
      () => office.post_call(Server.people.invite(rabbi, "amy@example.com")),
    )
  })
}

// This is called for each of two households, on one server.
fn set_up_household(name: Str) -> Customer {
  office = treasurer()
  ((member, _), (signed_out, _)) = (invited(name), invited("old-{name}"))
  expect signed_out.post("/_calls/sign_out", "").status() == 204
  (leaver, leaver_id) = invited("left-{name}", :treasurer)
  Customer {
    people: [member],
    staff: [copy office],
    staff_only: [
      "/_calls/people/*", "/_calls/households/*", "/_calls/rounds/*", "/_calls/budget/start_year",
      "/_calls/budget/revise",
    ],
    refused: [(signed_out, "/_calls/account/me")],
    leavers: [(leaver, office.new_call(Server.people.set_disabled(leaver_id, true)))],
  }
}

import server/access_test { Customer }
import server/scenarios { anonymous }
import server/two_worlds
import ./account { signed_in }
import ./main { play }
import ./people { invited }

// This finds each export by itself, and fails if someone can use what isn't for their role, or see
// or change what's another's.
test "each route keeps people apart" with scenarios {
  set_time_limit(5m)
  access_test.run(play, set_up_users, [:shared("/_calls/reset/*"), :shared("/_calls/people/list /_calls/periods/list")])
}

// This plays a scene twice, changing only a secret, and fails if any route then sends an outsider
// something different.
test "only a lead can tell what someone's email address is" with scenarios {
  set_time_limit(5m)
  two_worlds.run(play, worlds => {
    (ada, (bo, _)) = (signed_in("ada"), invited("Bo"))
    _ = worlds.secretly_either(
      owner: ada,
      outsiders: [bo, anonymous()],
      () => ada.post_call(Server.people.invite("Ann", "ann@example.com", :founder)),
      () => ada.post_call(Server.people.invite("Ann", "amy@example.com", :founder)),
    )
  })
}

// This is called for each of two founders, on one server.
fn set_up_users(name: Str) -> Customer {
  ((founder, _), (signed_out, _), lead) = (invited(name), invited("old-{name}"), signed_in("ada"))
  expect signed_out.post("/_calls/sign_out", "").status() == 204
  (leaver, leaver_id) = invited("left-{name}")
  Customer {
    people: [founder],
    staff: [copy lead],
    staff_only: [
      "/_calls/people/* except /_calls/people/list",
      "/_calls/periods/* except /_calls/periods/list",
      "/_calls/workspace/* except /_calls/workspace/context",
    ],
    refused: [(signed_out, "/_calls/workspace/context")],
    leavers: [(leaver, lead.new_call(Server.people.set_disabled(leaver_id, true)))],
  }
}

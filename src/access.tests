import server/access_test { Customer }
import server/scenarios { anonymous }
import server/two_worlds
import ./main { play }
import ./people
import ./reviews
import ./testing/requests {
  add_gauge, add_valve, checking, correcting, correcting_gauge, recording, withdrawing,
}
import ./testing/samples { date }
import ./testing/users { invited, joined, signed_in }

// This fails if a user can see or change what's another's, or use what's only for staff. It finds
// each export by itself, so what everyone is meant to see is listed here.
test "each route keeps users apart" with scenarios {
  set_time_limit(5m)
  access_test.run(play, set_up_users, [
    :shared("/_calls/account/join"),
    :shared("/_calls/account/allowed"),
    :shared("/_calls/reset/*"),
    :shared("/_calls/account/today"),
    :shared("/_calls/checks/of_gauge"),
    :shared("/_calls/checks/one"),
    :shared_input("POST /_calls/corrections/correct_gauge", "gauge_id"),
    :shared("/_calls/gauges/list"),
    :shared("/_calls/gauges/one"),
    :shared("/_calls/overview/get"),
    :shared("/_calls/retests/*"),
    :shared("/retests.csv"),
    :shared("/_calls/reviews/of_check"),
    :shared("/_calls/test_log/*"),
    :shared("/_calls/valve_tests/of_valve"),
    :shared("/_calls/valve_tests/record"),
    :shared("/_calls/valve_tests/report"),
    :shared("/_calls/valves/gaps"),
    :shared("/_calls/valves/list"),
    :shared("/_calls/valves/one"),
  ])
}

// The test above lets a `:shared` route send anything. This one plays a scene twice, changing only
// a secret, and fails if any route then sends an outsider something different.
test "only the office can tell what a technician's email address is" with scenarios {
  set_time_limit(5m)
  two_worlds.run(play, worlds => {
    (admin, (bo, _)) = (signed_in("admin"), invited("bo"))
    (valve, gauge) = (add_valve(admin, "V-1"), add_gauge(admin, "G-1"))
    _ = worlds.secretly_either(
      owner: admin,
      outsiders: [bo, anonymous()],
      () => admin.post_call(Server.people.invite("Ann", "ann@example.com", :technician)),
      () => admin.post_call(Server.people.invite("Ann", "amy@example.com", :technician)),
    )

    calls =
      (recording(valve, gauge, "09-09", 5.1), Server.reviews.preview(gauge, date("09-24"), 0.5))
    expect bo.post_call(calls.0).status() == 200 and anonymous().post_call(calls.0).status() == 401
    expect bo.post_call(calls.1).status() == 403 and anonymous().post_call(calls.1).status() == 401
  })
}

test "neither a stranger nor someone who has left can tell what's in the record" with scenarios {
  set_time_limit(5m)
  two_worlds.run(play, worlds => {
    (admin, (leaver, leaver_id)) = (signed_in("admin"), invited("bo", :office))
    admin.send(Server.people.set_disabled(leaver_id, true))
    gauge = add_gauge(admin, "G-1")
    _ = worlds.secretly(owner: admin, outsiders: [leaver, anonymous()], () => {
      _ = (admin.send(checking(gauge, "09-19", error: 0.5)), add_gauge(admin, "G-2"))
      admin.post_call(recording(add_valve(admin, "V-1"), gauge, "09-09", 5.1))
    })

    previewing = Server.reviews.preview(gauge, date("09-24"), 0.5)
    expect leaver.post_call(previewing).status() == 401
    expect anonymous().post_call(previewing).status() == 401
  })
}

// List what a lower role may use after `except`, so that a route that's added later is refused too.
const only_for_admins = """
  /_calls/people/* except /_calls/people/list /_calls/people/invite /_calls/people/withdraw
  /_calls/people/set_disabled /_calls/people/rename
  """

// This is called for each of two users, on one server. If the test can't make an export work, it
// prints a line to add here, and a release waits for that.
fn set_up_users(name: Str) -> Customer {
  (user, signed_out, admin) = (joined(name), joined("old-{name}"), signed_in("admin"))
  expect signed_out.post("/_calls/sign_out", "").status() == 204
  ((clerk, _), (leaver, leaver_id)) =
    (invited("clerk-{name}", :office), invited("left-{name}", :office))
  _ = clerk.send(checking(add_gauge(clerk, "failed-{name}"), "09-19", error: 0.5))
  (gauge, valve) = (add_gauge(clerk, name), add_valve(clerk, name))
  numbers = ["09-24", "09-24", "09-25"].map(on => user.send(recording(valve, gauge, on, 6.0)))
  user.send(correcting(numbers[0], 6.0, 6.5))
  user.send(correcting_gauge(numbers[1], add_gauge(clerk, "spare-{name}")))
  user.send(withdrawing(numbers[2]))
  Customer {
    people: [user],
    staff: [copy admin, copy clerk],  // They may see every user's data.
    staff_only: [
      "/_calls/people/*",
      "/_calls/checks/* except /_calls/checks/of_gauge /_calls/checks/one",
      "/_calls/gauges/* except /_calls/gauges/list /_calls/gauges/one",
      "/_calls/reviews/* except /_calls/reviews/of_check",
      "/_calls/valves/* except /_calls/valves/gaps /_calls/valves/list /_calls/valves/one",
    ],
    refused: [(signed_out, "/_calls/account/my_name"), (clerk, only_for_admins)],
    leavers: [(leaver, admin.new_call(Server.people.set_disabled(leaver_id, true)))],
  }
}

import calls { Edit, Seen }
import server/access_test { Customer }
import server/scenarios { TestClient, anonymous }
import server/two_worlds
import ../share/hill { Spot }
import ../share/network { PathDetails }
import ./helpers/accounts { invited, joined, signed_in }
import ./helpers/hillside { bakery, chapel, depot, draw_hillside, tank }
import ./helpers/requests { report, trips_of }
import ./landmarks
import ./main { play }
import ./paths
import ./people
import ./trips

// This fails if a user can see or change what's another's, or use what's only for staff. It finds
// each export by itself. Whatever the app is meant to share is listed here.
test "each route keeps users apart" with scenarios {
  set_time_limit(5m)
  access_test.run(play, set_up_users, [
    :shared("/_calls/account/join"),
    :shared("/_calls/reset/*"),
    :shared("/_calls/map/show"),
    :shared_input("POST /_calls/trips/report", "stops"),
  ])
}

// The test above lets a `:shared` route send anything. This one plays a scene twice, changing only
// a secret, and fails if any route then sends an outsider something different.
test "only staff can tell what a member's email address is" with scenarios {
  set_time_limit(5m)
  two_worlds.run(play, worlds => {
    (admin, (bo, _)) = (draw_hillside(), invited("bo"))
    report(bo, [depot, bakery], 4)
    _ = bo.post_call(Server.paths.add(depot, tank, PathDetails { name: "", kind: :alley }))
    _ = worlds.secretly_either(
      owner: admin,
      outsiders: [bo, anonymous()],
      () => admin.post_call(Server.people.invite("Ann", "ann@example.com", :courier)),
      () => admin.post_call(Server.people.invite("Ann", "amy@example.com", :courier)),
    )
  })
}

test "nobody can tell who made a trip, not even a dispatcher or an admin" with scenarios {
  set_time_limit(5m)
  two_worlds.run(play, worlds => {
    (admin, ann, bo, cy) = (draw_hillside(), joined("ann"), joined("bo"), joined("cy"))
    (dispatcher, _) = invited("di", :dispatcher)
    for outsider in [copy admin, copy dispatcher, copy cy] { report(outsider, [depot, bakery], 4) }

    trip = Server.trips.report([depot, bakery, chapel], 11)
    _ = worlds.secretly_either(
      owner: ann,
      outsiders: [admin, dispatcher, cy, anonymous()],
      () => ann.post_call(trip),
      () => bo.post_call(trip),
    )
  })
}

// List what a lower role may use after `except`, so that a route that's added later is refused too.
const only_for_admins = """
  /_calls/people/* except /_calls/people/list /_calls/people/invite /_calls/people/withdraw
  /_calls/people/set_disabled
  """

// This is called for each of two users, on one server. If the test can't make an export work, it
// prints a line to add here, and a release waits for that.
fn set_up_users(name: Str) -> Customer {
  (user, signed_out, admin) = (joined(name), joined("old-{name}"), signed_in("admin"))
  expect signed_out.post("/_calls/sign_out", "").status() == 204
  ((clerk, _), (leaver, leaver_id)) =
    (invited("clerk-{name}", :dispatcher), invited("left-{name}", :dispatcher))
  use_the_map(name, admin, [copy user, copy leaver])
  Customer {
    people: [user],
    staff: [copy admin, copy clerk],  // They may see every user's data.
    staff_only: ["/_calls/people/*", "/_calls/landmarks/*", "/_calls/paths/*"],
    refused: [(signed_out, "/_calls/account/my_name"), (clerk, only_for_admins)],
    leavers: [(leaver, admin.new_call(Server.people.set_disabled(leaver_id, true)))],
  }
}

// Gives the access test a working example of each call about trips. The map is everyone's, so
// the landmarks don't have the courier's name, which would mark them as private.
fn use_the_map(name: Str, admin: TestClient, couriers: [TestClient]) {
  foot = admin.send(Server.landmarks.add("Gate {name.size}", Spot { across: name.size, height: 0 }))
  top = admin.send(Server.landmarks.add("Well {name.size}", Spot { across: name.size, height: 9 }))
  admin.send(Server.paths.add(foot, top, PathDetails { name: "", kind: :alley }))
  for courier in couriers {
    report(courier, [foot, top], 7)
    report(courier, [top, foot], 5)
    [latest, first] = trips_of(courier) else never
    _ = courier.send(Server.trips.correct(first.id, Edit.of(7, 8)))
    courier.send(Server.trips.delete(Seen.of(latest)))
  }
}

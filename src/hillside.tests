// The neighborhood that most tests use, and the helpers that they share.
//
//                 tank
//                /    \
//          chapel ---- school
//            |        /
//          bakery ---
//          /
//     depot
import extra/data_table
import server/scenarios { TestClient }
import ../share/hill { LandmarkId, PathKind, PathName, Minutes, Spot, Stops }
import ../share/network { PathDetails }
import ./account { signed_in }
import ./landmarks
import ./paths
import ./trips

pub const depot = 1
pub const bakery = 2
pub const chapel = 3
pub const school = 4
pub const tank = 5

// Has the admin draw the map, and returns them.
pub fn draw_hillside() -> TestClient {
  admin = signed_in("admin")
  _ = admin.send(Server.landmarks.add("Depot", Spot { across: 10, height: 0 }))
  _ = admin.send(Server.landmarks.add("Bakery", Spot { across: 30, height: 30 }))
  _ = admin.send(Server.landmarks.add("Chapel", Spot { across: 30, height: 60 }))
  _ = admin.send(Server.landmarks.add("School", Spot { across: 80, height: 60 }))
  _ = admin.send(Server.landmarks.add("Tank", Spot { across: 60, height: 100 }))
  join(admin, depot, bakery, :alley, "Flour Lane")
  join(admin, bakery, chapel, :stairs, "Bell Steps")
  join(admin, school, bakery, :alley, "Long Lane")
  join(admin, chapel, school, :alley, "")
  join(admin, chapel, tank, :stairs, "Pipe Steps")
  join(admin, tank, school, :stairs, "")
  admin
}

fn join(admin: TestClient, from: LandmarkId, to: LandmarkId, kind: PathKind, name: PathName) {
  admin.send(Server.paths.add(from, to, PathDetails { name, kind }))
}

pub fn report(courier: TestClient, stops: Stops, minutes: Minutes) {
  _ = courier.send(Server.trips.report(stops, minutes))
}

// The courier's latest trips, newest first.
pub fn trips_of(courier: TestClient) -> List<trips.Trip> {
  courier.send(Server.trips.mine(data_table.Query {})).rows.map(row => row.trip)
}

// Has the admin draw the map and walk it, and returns them. That gives these times:
//
//     depot  → bakery  none, and back 2
//     bakery → chapel  7.5 (from 7 and 8), and back 3
//     bakery → school  12, and back none
//     chapel → school  3, and back none
//     chapel → tank    6 (from 6 and 5 and 7), and back none
pub fn walk_hillside() -> TestClient {
  admin = draw_hillside()
  report(admin, [depot, bakery], 4)
  report(admin, [depot, bakery, chapel], 11)
  report(admin, [depot, bakery, chapel], 12)
  report(admin, [depot, bakery, school], 16)
  report(admin, [school, chapel], 5)
  report(admin, [school, chapel, school], 8)
  report(admin, [school, chapel, bakery], 8)
  report(admin, [school, chapel, bakery, depot], 10)
  for minutes in [11, 10, 12] { report(admin, [school, chapel, tank], minutes) }
  admin
}

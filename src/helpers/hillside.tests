// The neighborhood that most tests use.
//
//                 tank
//                /    \
//          chapel ---- school
//            |        /
//          bakery ---
//          /
//     depot
import server/scenarios { TestClient }
import ../../share/hill { LandmarkId, PathKind, PathName, Spot }
import ../../share/network { Path, PathDetails }
import ../landmarks
import ../map
import ../paths
import ../people
import ./accounts { invited, joined, signed_in }
import ./requests { report }

pub const depot = 1
pub const bakery = 2
pub const chapel = 3
pub const school = 4
pub const tank = 5

pub const flour_lane = PathDetails { name: "Flour Lane", kind: :alley }

// Has the admin draw the map, and returns them.
pub fn draw_hillside() -> TestClient {
  admin = signed_in("admin")
  _ = admin.send(Server.landmarks.add("Depot", Spot { across: 10, height: 0 }))
  _ = admin.send(Server.landmarks.add("Bakery", Spot { across: 30, height: 30 }))
  _ = admin.send(Server.landmarks.add("Chapel", Spot { across: 30, height: 60 }))
  _ = admin.send(Server.landmarks.add("School", Spot { across: 80, height: 60 }))
  _ = admin.send(Server.landmarks.add("Tank", Spot { across: 60, height: 100 }))
  join(admin, depot, bakery, :alley, "Flour Lane")
  join(admin, bakery, chapel, :stairs, "Bell Steps")
  join(admin, school, bakery, :alley, "Long Lane")
  join(admin, chapel, school, :alley, "")
  join(admin, chapel, tank, :stairs, "Pipe Steps")
  join(admin, tank, school, :stairs, "")
  admin
}

fn join(admin: TestClient, from: LandmarkId, to: LandmarkId, kind: PathKind, name: PathName) {
  admin.send(Server.paths.add(from, to, PathDetails { name, kind }))
}

// Has the admin draw the map and walk it, and returns them. That gives these times:
//
//     depot  → bakery  none, and back 2
//     bakery → chapel  7.5 (from 7 and 8), and back 3
//     bakery → school  12, and back none
//     chapel → school  3, and back none
//     chapel → tank    6 (from 6 and 5 and 7), and back none
pub fn walk_hillside() -> TestClient {
  admin = draw_hillside()
  report(admin, [depot, bakery], 4)
  report(admin, [depot, bakery, chapel], 11)
  report(admin, [depot, bakery, chapel], 12)
  report(admin, [depot, bakery, school], 16)
  report(admin, [school, chapel], 5)
  report(admin, [school, chapel, school], 8)
  report(admin, [school, chapel, bakery], 8)
  report(admin, [school, chapel, bakery, depot], 10)
  for minutes in [11, 10, 12] { report(admin, [school, chapel, tank], minutes) }
  admin
}

// Bell Steps goes forward from the bakery up to the chapel.
pub fn bell_steps(user: TestClient) -> Path {
  paths = user.send(Server.map.show()).paths
  copy (paths.first_where(path => path.ends == (bakery, chapel)) else never)
}

pub data Team { admin: TestClient, ann: TestClient, bo_id: Text }

// Ann has 22 fair trips. Bo has 3, of which two are mistyped, and has been disabled.
pub fn after_bo_left() -> Team {
  (admin, ann, (bo, bo_id)) = (draw_hillside(), joined("ann"), invited("bo"))
  report(ann, [depot, bakery], 10)
  report(ann, [bakery, depot], 2)
  for _ in 0..20 { report(ann, [depot, bakery, chapel], 12) }
  for _ in 0..2 { report(bo, [depot, bakery], 1) }
  report(bo, [chapel, bakery, depot], 6)
  admin.send(Server.people.set_disabled(bo_id, true))
  Team { admin, ann, bo_id }
}

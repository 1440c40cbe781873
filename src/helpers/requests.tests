// Calls to the server that work on any map.
import extra/data_table
import server/scenarios { TestClient }
import ../../share/hill { Minutes, Trail }
import ../map
import ../paths
import ../trips
import ./accounts { signed_in }

pub fn report(courier: TestClient, trail: Trail, minutes: Minutes) {
  _ = courier.send(Server.trips.report(trail, minutes))
}

// The courier's latest trips, newest first.
pub fn trips_of(courier: TestClient) -> List<trips.Trip> {
  courier.send(Server.trips.mine(data_table.Query {})).rows.map(row => row.trip)
}

pub fn close_path(one: Str, other: Str) {
  dispatcher = signed_in("admin")
  shown = dispatcher.send(Server.map.show()).landmarks
  [first, second] = shown.filter(it => it.name == one or it.name == other) else never
  dispatcher.send(Server.paths.set_closed((first.id, second.id), true))
}

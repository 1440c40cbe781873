// A made-up neighborhood, for trying the app out. It's entered by the calls that a dispatcher would
// make by hand, so the server has no special way to make trips.
import widgets/toasts
import ../../share/hill { LandmarkId, LandmarkName, Minutes, PathKind, PathName, Spot }
import ../../share/network { PathDetails }
import ../../src/landmarks
import ../../src/paths
import ../../src/trips

table Place | title: LandmarkName | across: Int | height: Int {
  depot     | "Depot"             | 46          | 0
  bus_stop  | "Bus Stop"          | 10          | 4
  market    | "Fish Market"       | 84          | 4
  bakery    | "Bakery"            | 30          | 26
  fountain  | "Fountain"          | 64          | 26
  laundry   | "Laundry"           | 2           | 42
  clinic    | "Clinic"            | 98          | 36
  chapel    | "Chapel"            | 42          | 52
  school    | "School"            | 72          | 56
  mural     | "Blue Mural"        | 12          | 72
  tank      | "Water Tank"        | 54          | 80
  pitch     | "Football Pitch"    | 92          | 84
  lookout   | "Lookout"           | 30          | 100
}

const sample_paths: List<(Place, Place, PathKind, PathName)> = [
  (:depot, :bus_stop, :alley, "Tram Street"),
  (:depot, :market, :alley, "Harbor Row"),
  (:depot, :bakery, :alley, "Flour Lane"),
  (:depot, :fountain, :stairs, "Hundred Steps"),
  (:bus_stop, :laundry, :stairs, "Washday Steps"),
  (:market, :clinic, :alley, "Long Ramp"),
  (:bakery, :fountain, :alley, "Cat Alley"),
  (:bakery, :laundry, :alley, ""),
  (:bakery, :chapel, :stairs, "Bell Steps"),
  (:fountain, :school, :stairs, "Satchel Steps"),
  (:clinic, :school, :alley, ""),
  (:chapel, :school, :alley, "Choir Lane"),
  (:laundry, :mural, :stairs, "Painted Steps"),
  (:chapel, :mural, :alley, "Fig Tree Lane"),
  (:chapel, :tank, :stairs, "Pipe Steps"),
  (:school, :pitch, :alley, "Corner Kick"),
  (:mural, :lookout, :alley, "Goat Track"),
  (:tank, :lookout, :stairs, "Last Stairs"),
  (:tank, :pitch, :alley, "Ridge Walk"),
]

// Each line stands for several trips from its first place, each a leg longer than the one before.
const sample_trips: List<(List<Place>, List<Minutes>)> = [
  ([:depot, :bakery, :chapel, :tank, :lookout], [6, 13, 21, 27]),
  ([:depot, :bakery, :chapel, :tank], [7, 13, 22]),
  ([:depot, :bakery, :chapel, :mural, :lookout], [6, 14, 18, 26]),
  ([:bus_stop, :depot, :fountain, :school, :pitch], [4, 12, 19, 24]),
  ([:bus_stop, :depot, :bakery, :fountain], [5, 9, 12]),
  ([:market, :depot, :bus_stop, :laundry, :mural], [5, 8, 17, 24]),
  ([:bakery, :depot, :market, :clinic, :school], [4, 7, 15, 19]),
  ([:tank, :lookout, :tank, :chapel, :bakery, :depot, :bus_stop], [8, 11, 15, 18, 20, 23]),
  ([:pitch, :school, :fountain, :depot], [5, 8, 12]),
  ([:school, :pitch, :school, :chapel, :school], [7, 10, 13, 17]),
  ([:lookout, :mural, :laundry, :bus_stop, :depot], [6, 9, 13, 16]),
]

pub action load() {
  skip if running

  var ids = List<LandmarkId>()
  for place in Place.all {
    id = await Server.landmarks.add(place.title, Spot {
      across: place.across,
      height: place.height,
    })

    ids.push(id)
  }

  for (from, to, kind, name) in sample_paths {
    await Server.paths.add(ids[Int(from)], ids[Int(to)], PathDetails { name, kind })
  }

  for (places, totals) in sample_trips {
    for i, minutes in totals {
      _ = await Server.trips.report(places[..i + 2].map(place => ids[Int(place)]), minutes)
    }
  }

  toasts.show("The sample is ready. Its trips are saved as yours.", kind: :success)
}

// The map that everyone sees, with the times that have been learned so far.
import server/backend { User }
import ../share/hill { LandmarkId, Leg }
import ../share/network { Landmark, Network, Path, Timing }
import ./evidence { Evidence }
import ./learning
import ./state { State }

export query show(_: User, db: State) -> Network {
  learned = learning.learn(db.tallies.all().values())
  paths = db.paths.all().to_list().map(((ends, saved)) => Path {
    ends,
    details: saved.details(),
    is_closed: saved.is_closed,
    forward: timing(learned, Leg { from: ends.0, to: ends.1 }),
    back: timing(learned, Leg { from: ends.1, to: ends.0 }),
  })

  Network { landmarks: landmarks_on_map(db), paths }
}

fn timing(learned: Map<Leg, Evidence>, leg: Leg) -> Timing {
  evidence = learned.get(leg) else return Timing {}
  Timing { time: evidence.median(), differences: evidence.size(), set_aside: evidence.set_aside }
}

fn landmarks_on_map(db: State) -> List<Landmark> {
  db.landmarks.all().to_list().filter_map(((id, saved)) => {
    if saved.is_removed { none } else { Landmark { id, name: saved.name, spot: saved.spot } }
  })
}

// A landmark has its name even after it's been removed.
pub fn name_of(db: State, id: LandmarkId) -> Text {
  db.landmarks.get(id)?.name else "an unknown landmark"
}

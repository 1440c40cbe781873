// The map that everyone sees, with the times that have been learned so far.
import server/backend { User }
import ../share/hill { LandmarkId, Leg }
import ../share/network { Landmark, Network, Path, Timing }
import ./differences { is_earned, is_timing, pairs }
import ./evidence { Bound, Evidence }
import ./learning
import ./state { Landmarks, State, Tally }

export query show(_: User, db: State) -> Network {
  spec tallies = db.tallies.entries().map(entry => entry.1)

  // Every path is sent as it's saved.
  claim succeeds and result.paths.size == db.paths.entries().size
  claim succeeds and every i, path in result.paths {
    (ends, saved) = db.paths.entries()[i]
    path.ends == ends
      and path.is_closed == saved.is_closed
      and path.details.name == saved.name
      and path.details.kind == saved.kind
  }

  // So is every landmark that's on the map. Their heights decide which way is uphill.
  claim succeeds and are_as_saved(db, result.landmarks)

  // This is what the page's claims about routes take for granted.
  claim succeeds and if db.is_valid() { result.is_sound() }

  // Each direction has the median of its own positive differences.
  claim succeeds and every path in result.paths {
    (first, second) = path.ends
    first == second
      or (is_timing(tallies, Leg { from: first, to: second }, path.forward)
        and is_timing(tallies, Leg { from: second, to: first }, path.back))
  }

  // A leg has a time just when there's evidence for it, so never if nobody has walked it that way.
  claim succeeds and every path in result.paths {
    (first, second) = path.ends
    first == second
      or (is_earned(tallies, Leg { from: first, to: second }, path.forward)
        and is_earned(tallies, Leg { from: second, to: first }, path.back))
  } by {
    differences.times_are_earned(tallies, Leg { from: path.ends.0, to: path.ends.1 }, path.forward)
    differences.times_are_earned(tallies, Leg { from: path.ends.1, to: path.ends.0 }, path.back)
  }

  all_tallies = db.tallies.all().values()
  prove identical(all_tallies, tallies)
  learned = learning.learn(all_tallies)
  paths = db.paths.all().to_list().map(((ends, saved)) => Path {
    ends,
    details: saved.details(),
    is_closed: saved.is_closed,
    forward: timing(learned, Leg { from: ends.0, to: ends.1 }),
    back: timing(learned, Leg { from: ends.1, to: ends.0 }),
  })

  Network { landmarks: landmarks_on_map(db), paths }
}

fn timing(learned: Map<Leg, Evidence>, leg: Leg) -> Timing {
  claim every tallies: List<Tally> {
    if every most: Bound {
      learning.recorded(learned, leg, most) == pairs(tallies, leg, most)
    } {
      is_timing(tallies, leg, result)
    }
  }

  evidence = learned.get(leg) else return Timing {}
  Timing { time: evidence.median(), differences: evidence.size(), set_aside: evidence.set_aside }
}

spec fn are_as_saved(db: State, landmarks: [Landmark]) -> Bool {
  (every id: LandmarkId {
    (any shown in landmarks { shown.id == id }) == (db.landmarks.row(id)?.is_removed == false)
  })
    and every shown in landmarks {
      db.landmarks.row(shown.id) is some(saved)
        and shown.name == saved.name
        and shown.spot == saved.spot
    }
}

fn landmarks_on_map(db: State) -> List<Landmark> {
  claim are_as_saved(db, result)

  db.landmarks.all().to_list().filter_map(((id, saved)) => {
    if saved.is_removed { none } else { Landmark { id, name: saved.name, spot: saved.spot } }
  })
}

// A landmark has its name even after it's been removed.
pub fn name_of(landmarks: Landmarks, id: LandmarkId) -> Text {
  landmarks.get(id)?.name else "an unknown landmark"
}

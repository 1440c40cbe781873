// The map that everyone sees.
import server/backend { User }
import ../share/hill { Ends, LandmarkId }
import ../share/network { Landmark, Network, Path }
import ./state { State }

export query show(_: User, db: State) -> Network {
  Network {
    landmarks: landmarks_on_map(db),
    paths: db.paths.all().to_list().map(((ends, saved)) => shown_path(ends, saved)),
  }
}

fn landmarks_on_map(db: State) -> List<Landmark> {
  db.landmarks.all().to_list().filter_map(((id, saved)) => {
    if saved.is_removed { none } else { Landmark { id, name: saved.name, spot: saved.spot } }
  })
}

fn shown_path(ends: Ends, saved: state.Path) -> Path {
  Path { ends, details: saved.details(), is_closed: saved.is_closed }
}

// A landmark has its name even after it's been removed.
pub fn name_of(db: State, id: LandmarkId) -> Text {
  db.landmarks.get(id)?.name else "an unknown landmark"
}

// The map that everyone sees.
import server/backend { User }
import ../share/network { Landmark, Network }
import ./state { State }

export query show(_: User, db: State) -> Network { Network { landmarks: landmarks_on_map(db) } }

fn landmarks_on_map(db: State) -> List<Landmark> {
  db.landmarks.all().to_list().filter_map(((id, saved)) => {
    if saved.is_removed { none } else { Landmark { id, name: saved.name, spot: saved.spot } }
  })
}

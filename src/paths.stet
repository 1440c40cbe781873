// What a dispatcher does to alleys and stairs.
import calls { Edit, Seen }
import server/backend { Staff }
import ../share/hill { Ends, LandmarkId }
import ../share/network { PathDetails }
import ./access
import ./state { Path, State }

export mutation add(
  _: Staff,
  edit db: State,
  from: LandmarkId,
  to: LandmarkId,
  details: PathDetails,
) {
  (start, end) = (access.landmark(db, from), access.landmark(db, to))
  if from == to { fail calls.invalid("Choose two different landmarks.") }
  if db.paths.has(hill.ends(from, to)) {
    fail calls.invalid(
      "A path already joins {start.name} and {end.name}. Give a second one a landmark partway along, so that reports can tell them apart."
    )
  }

  db.paths.insert(hill.ends(from, to), Path { name: details.name, kind: details.kind })
}

export mutation update(
  _: Staff,
  edit db: State,
  ends: Ends,
  change: Edit<PathDetails>,
) -> PathDetails {
  saved = access.path(db, ends)
  details = change.over(saved.details())
  db.paths.put(ends, Path { ..saved, name: details.name, kind: details.kind })
  details
}

// Routes avoid a closed path, but it keeps its times for when it opens again.
export mutation set_closed(_: Staff, edit db: State, ends: Ends, is_closed: Bool) {
  db.paths.put(ends, Path { ..access.path(db, ends), is_closed })
}

export mutation remove(_: Staff, edit db: State, seen: Seen<(Ends, PathDetails)>) {
  ends = seen.value.0
  seen.check_unchanged((ends, access.path(db, ends).details()))
  db.paths.remove(ends)
}

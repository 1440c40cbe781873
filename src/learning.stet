// Subtracts overlapping trips to find evidence for each leg.
import ../share/hill { LandmarkId, Leg }
import ./evidence { Evidence }
import ./state { Tally }

// Whether `longer` is `shorter` with this leg added at its end or its start.
spec fn adds(longer: [LandmarkId], shorter: [LandmarkId], leg: Leg) -> Bool {
  (shorter.last() == leg.from and longer == shorter + [leg.to])
    or (shorter.first() == leg.to and longer == [leg.from] + shorter)
}

// Whether some trip that adds this leg to another took longer than it.
pub spec fn has_evidence(tallies: [Tally], leg: Leg) -> Bool {
  any longer in tallies {
    any shorter in tallies { is_evidence(longer, shorter, leg) }
  }
}

spec fn is_evidence(longer: Tally, shorter: Tally, leg: Leg) -> Bool {
  adds(longer.stops, shorter.stops, leg) and longer.minutes > shorter.minutes
}

// Each pair of trips that differ by one added leg gives that leg one difference.
pub fn learn(tallies: [Tally]) -> Map<Leg, Evidence> {
  claim every leg, evidence in result {
    if evidence.size() > 0 { has_evidence(tallies, leg) }
  }

  by_stops = grouped_by_stops(tallies)
  var learned = Map<Leg, Evidence>()
  for longer in tallies {
    for cut in cuts(longer.stops) {
      matching = by_stops.get(cut.rest) else continue
      if not learned.has(cut.leg) { learned[cut.leg] = Evidence() }
      edit evidence = learned[cut.leg]
      for shorter in matching {
        evidence.add(longer.minutes - shorter.minutes, longer.trips * shorter.trips)
      }
    }
  }

  learned
}

// A trip with one leg taken off.
data Cut { leg: Leg, rest: List<LandmarkId> }

// Taking a leg from the middle would leave two trips, so it can only come off an end.
fn cuts(stops: [LandmarkId]) -> List<Cut> {
  require stops.size >= 2
  claim every cut in result { adds(stops, cut.rest, cut.leg) }

  last = stops.size - 1
  [
    Cut { leg: Leg { from: stops[0], to: stops[1] }, rest: stops[1..] },
    Cut { leg: Leg { from: stops[last - 1], to: stops[last] }, rest: stops[..last] },
  ]
}

fn grouped_by_stops(tallies: [Tally]) -> Map<List<LandmarkId>, List<Tally>> {
  claim every stops, group in result {
    every tally in group { tally.stops == stops and tallies.has(tally) }
  }

  var groups = Map<List<LandmarkId>, List<Tally>>()
  for tally in tallies { groups.get_or_insert(tally.stops, []).push(tally) }
  groups
}

// Subtracts overlapping trips to find evidence for each leg.
import ../share/hill { LandmarkId, Leg }
import ./evidence { Evidence }
import ./state { Tally }

// Whether `longer` is `shorter` with this leg added at its end or its start.
spec fn adds(longer: [LandmarkId], shorter: [LandmarkId], leg: Leg) -> Bool {
  (shorter.last() == leg.from and longer == shorter + [leg.to])
    or (shorter.first() == leg.to and longer == [leg.from] + shorter)
}

// Whether some trip that adds this leg to another took longer than it.
pub spec fn has_evidence(tallies: [Tally], leg: Leg) -> Bool {
  any longer in tallies {
    any shorter in tallies { is_evidence(longer, shorter, leg) }
  }
}

spec fn is_evidence(longer: Tally, shorter: Tally, leg: Leg) -> Bool {
  adds(longer.stops, shorter.stops, leg) and longer.minutes > shorter.minutes
}

// Each pair of trips that differ by one added leg gives that leg one difference.
pub fn learn(tallies: [Tally]) -> Map<Leg, Evidence> {
  claim every leg, evidence in result {
    if evidence.size() > 0 { has_evidence(tallies, leg) }
  }

  by_stops = grouped_by_stops(tallies)
  var learned = Map<Leg, Evidence>()
  for longer in tallies {
    for cut in cuts(longer.stops) {
      matching = by_stops.get(cut.rest) else continue
      if not learned.has(cut.leg) { learned[cut.leg] = Evidence() }
      edit evidence = learned[cut.leg]
      for shorter in matching {
        evidence.add(longer.minutes - shorter.minutes, longer.trips * shorter.trips)
      }
    }
  }

  learned
}

// The legs for which this trip and some other have a positive difference.
pub fn legs_taught(tallies: [Tally], stops: [LandmarkId], minutes: Int) -> List<Leg> {
  var legs = List<Leg>()
  for other in tallies {
    leg = if other.minutes < minutes {
      added_leg(stops, other.stops)
    } else if other.minutes > minutes {
      added_leg(other.stops, stops)
    } else {
      none
    }

    if leg is some(found) and not legs.has(found) { legs.push(found) }
  }

  legs
}

fn added_leg(longer: [LandmarkId], shorter: [LandmarkId]) -> Leg? {
  claim if result is some(leg) { adds(longer, shorter, leg) }

  last = shorter.size
  if last == 0 or longer.size != last + 1 { return none }
  if longer[1..] == shorter { return Leg { from: longer[0], to: longer[1] } }
  if longer[..last] == shorter { return Leg { from: longer[last - 1], to: longer[last] } }
  none
}

// A trip with one leg taken off.
data Cut { leg: Leg, rest: List<LandmarkId> }

// Taking a leg from the middle would leave two trips, so it can only come off an end.
fn cuts(stops: [LandmarkId]) -> List<Cut> {
  require stops.size >= 2
  claim every cut in result { adds(stops, cut.rest, cut.leg) }

  last = stops.size - 1
  [
    Cut { leg: Leg { from: stops[0], to: stops[1] }, rest: stops[1..] },
    Cut { leg: Leg { from: stops[last - 1], to: stops[last] }, rest: stops[..last] },
  ]
}

fn grouped_by_stops(tallies: [Tally]) -> Map<List<LandmarkId>, List<Tally>> {
  claim every stops, group in result {
    every tally in group { tally.stops == stops and tallies.has(tally) }
  }

  var groups = Map<List<LandmarkId>, List<Tally>>()
  for tally in tallies { groups.get_or_insert(tally.stops, []).push(tally) }
  groups
}

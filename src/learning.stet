// Subtracts overlapping trips to find evidence for each leg.
import ../share/hill { LandmarkId, Leg }
import ./differences { adds, pairs, pairs_of, pairs_with }
import ./evidence { Bound, Evidence }
import ./state { Tally }

// Each pair of trips that differ by one added leg gives that leg one difference.
pub fn learn(tallies: [Tally]) -> Map<Leg, Evidence> {
  // For each number of minutes, it records just as many differences as the trips have. No path
  // joins a landmark to itself, so the claims leave out such a leg.
  claim every leg: Leg, most: Bound {
    if leg.from != leg.to { recorded(result, leg, most) == pairs(tallies, leg, most) }
  }

  claim every leg, evidence in result {
    if leg.from != leg.to {
      (evidence.size() > 0) == differences.has_evidence(tallies, leg)
    }
  } by {
    differences.evidence_is_counted(tallies, leg)
    prove recorded(result, leg, 0) == evidence.set_aside
    prove recorded(result, leg, hill.most_minutes - 1) == evidence.set_aside + evidence.size()
  }

  by_trail = grouped_by_trail(tallies)
  var learned = Map<Leg, Evidence>()
  for at, longer in tallies {
    invariant every leg: Leg, most: Bound {
      if leg.from != leg.to {
        recorded(learned, leg, most)
          == tallies[..at].sum(done => pairs_with(done, tallies, leg, most))
      }
    }

    spec before = learned
    (first, last) = cuts(longer.trail)
    subtract(edit learned, longer, first, by_trail)
    subtract(edit learned, longer, last, by_trail)
    prove every leg: Leg, most: Bound {
      if leg.from != leg.to {
        recorded(learned, leg, most)
          == recorded(before, leg, most) + pairs_with(longer, tallies, leg, most)
      }
    } by {
      pairs_by_cut(longer, tallies, first, last, leg, most)
      prove group(by_trail, first.rest) == tallies.filter(it => it.trail == first.rest)
      prove group(by_trail, last.rest) == tallies.filter(it => it.trail == last.rest)
    }
  }

  learned
}

type ByTrail = Map<List<LandmarkId>, List<Tally>>

spec fn group(by_trail: ByTrail, trail: List<LandmarkId>) -> [Tally] { by_trail.get(trail) else [] }

fn grouped_by_trail(tallies: [Tally]) -> ByTrail {
  claim every trail: List<LandmarkId> {
    group(result, trail) == tallies.filter(it => it.trail == trail)
  }

  var groups = ByTrail()
  for tally in tallies { groups.get_or_insert(tally.trail, []).push(tally) }
  groups
}

// The number of a leg's differences that are at most this many minutes.
pub spec fn recorded(learned: Map<Leg, Evidence>, leg: Leg, most: Bound) -> Int {
  if learned.get(leg) is some(evidence) { evidence.up_to(most) } else { 0 }
}

// Records the difference between `longer` and each trip that's the rest of this cut.
fn subtract(edit learned: Map<Leg, Evidence>, longer: Tally, cut: Cut, by_trail: ByTrail) {
  claim every leg: Leg, most: Bound {
    recorded(learned, leg, most)
      == recorded(old learned, leg, most)
        + (if leg == cut.leg { pairs_among(longer, group(by_trail, cut.rest), most) } else { 0 })
  }

  matching = by_trail.get(cut.rest) else return
  if not learned.has(cut.leg) { learned[cut.leg] = Evidence() }
  edit evidence = learned[cut.leg]
  for at, shorter in matching {
    invariant every most: Bound {
      evidence.up_to(most)
        == recorded(old learned, cut.leg, most) + pairs_among(longer, matching[..at], most)
    }

    evidence.add(longer.minutes - shorter.minutes, longer.trips * shorter.trips)
  }
}

spec fn pairs_among(longer: Tally, matching: [Tally], most: Int) -> Int {
  matching.sum(shorter => pairs_of(longer, shorter, most))
}

// The legs for which this trip and some other have a positive difference.
pub fn legs_taught(tallies: [Tally], trail: [LandmarkId], minutes: Int) -> List<Leg> {
  claim every leg: Leg {
    result.has(leg) == any other in tallies {
      (adds(trail, other.trail, leg) and minutes > other.minutes)
        or (adds(other.trail, trail, leg) and other.minutes > minutes)
    }
  }

  var legs = List<Leg>()
  for other in tallies {
    leg = if other.minutes < minutes {
      added_leg(trail, other.trail)
    } else if other.minutes > minutes {
      added_leg(other.trail, trail)
    } else {
      none
    }

    if leg is some(found) and not legs.has(found) { legs.push(found) }
  }

  legs
}

fn added_leg(longer: [LandmarkId], shorter: [LandmarkId]) -> Leg? {
  claim every leg: Leg { (result == leg) == adds(longer, shorter, leg) }

  last = shorter.size
  if last == 0 or longer.size != last + 1 { return none }

  // A trip can only add a leg at both ends at once by standing still, and then it's the same leg.
  prove if longer[1..] == shorter and longer[..last] == shorter {
    every i in 0..=last { longer[i] == longer[0] }
  }

  if longer[1..] == shorter { return Leg { from: longer[0], to: longer[1] } }
  if longer[..last] == shorter { return Leg { from: longer[last - 1], to: longer[last] } }
  none
}

// A trip with one leg taken off.
data Cut { leg: Leg, rest: List<LandmarkId> }

// Taking a leg from the middle would leave two trips, so it can only come off an end.
fn cuts(trail: [LandmarkId]) -> (Cut, Cut) {
  require trail.size >= 2
  claim are_cuts(trail, result.0, result.1)

  last = trail.size - 1
  (
    Cut { leg: Leg { from: trail[0], to: trail[1] }, rest: trail[1..] },
    Cut { leg: Leg { from: trail[last - 1], to: trail[last] }, rest: trail[..last] },
  )
}

// Whether these are the only ways to take a leg off, and don't give the same pair twice.
spec fn are_cuts(trail: [LandmarkId], first: Cut, last: Cut) -> Bool {
  (first.leg != last.leg or first.rest != last.rest or first.leg.from == first.leg.to)
    and every shorter: List<LandmarkId>, leg: Leg {
      adds(trail, shorter, leg)
        == ((leg == first.leg and shorter == first.rest)
          or (leg == last.leg and shorter == last.rest))
    }
}

spec fn pairs_from(longer: Tally, tallies: [Tally], cut: Cut, leg: Leg, most: Int) -> Int {
  if cut.leg != leg { return 0 }
  pairs_among(longer, tallies.filter(it => it.trail == cut.rest), most)
}

proof fn pairs_by_cut(longer: Tally, tallies: [Tally], first: Cut, last: Cut, leg: Leg, most: Int) {
  require are_cuts(longer.trail, first, last), leg.from != leg.to
  claim pairs_with(longer, tallies, leg, most)
    == pairs_from(longer, tallies, first, leg, most) + pairs_from(longer, tallies, last, leg, most)

  if tallies.size > 0 {
    pairs_by_cut(longer, tallies[..tallies.size - 1], first, last, leg, most)
  }
}

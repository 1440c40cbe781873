// What the brief says a leg's time is, in words that claims can use. Nothing here runs, and none of
// it is shared with the code that it judges.
import ../share/hill { LandmarkId, Leg, most_minutes }
import ./state { Tally }

// Whether `longer` is `shorter` with this leg added at its end or its start.
pub spec fn adds(longer: [LandmarkId], shorter: [LandmarkId], leg: Leg) -> Bool {
  (shorter.last() == leg.from and longer == shorter + [leg.to])
    or (shorter.first() == leg.to and longer == [leg.from] + shorter)
}

// The number of pairs of trips in which one adds this leg to the other, and took at most `most`
// minutes longer. That includes those in which it took no longer.
pub spec fn pairs(tallies: [Tally], leg: Leg, most: Int) -> Int {
  tallies.sum(longer => pairs_with(longer, tallies, leg, most))
}

pub spec fn pairs_with(longer: Tally, tallies: [Tally], leg: Leg, most: Int) -> Int {
  tallies.sum(shorter => {
    if adds(longer.stops, shorter.stops, leg) { pairs_of(longer, shorter, most) } else { 0 }
  })
}

pub spec fn pairs_of(longer: Tally, shorter: Tally, most: Int) -> Int {
  if longer.minutes - shorter.minutes <= most { longer.trips * shorter.trips } else { 0 }
}

// The number of a leg's positive differences that are at most this many minutes.
pub spec fn positive_up_to(tallies: [Tally], leg: Leg, most: Int) -> Int {
  pairs(tallies, leg, most) - pairs(tallies, leg, 0)
}

pub spec fn positive(tallies: [Tally], leg: Leg) -> Int {
  positive_up_to(tallies, leg, most_minutes - 1)
}

// Whether some trip that adds this leg to another took longer than it.
pub spec fn has_evidence(tallies: [Tally], leg: Leg) -> Bool {
  any longer in tallies {
    any shorter in tallies { is_evidence(longer, shorter, leg) }
  }
}

spec fn is_evidence(longer: Tally, shorter: Tally, leg: Leg) -> Bool {
  longer.trips > 0
    and shorter.trips > 0
    and adds(longer.stops, shorter.stops, leg)
    and longer.minutes > shorter.minutes
}

pub proof fn evidence_is_counted(tallies: [Tally], leg: Leg) {
  claim (positive(tallies, leg) > 0) == has_evidence(tallies, leg)

  counted_among(tallies, tallies, leg)
}

proof fn counted_among(longers: [Tally], tallies: [Tally], leg: Leg) {
  spec gain = longers.sum(longer => pairs_with(longer, tallies, leg, most_minutes - 1))
    - longers.sum(longer => pairs_with(longer, tallies, leg, 0))
  claim gain >= 0
  claim (gain > 0) == any longer in longers {
    any shorter in tallies { is_evidence(longer, shorter, leg) }
  }

  if longers.last() is some(longer) {
    counted_among(longers[..longers.size - 1], tallies, leg)
    counted_with(longer, tallies, leg)
  }
}

proof fn counted_with(longer: Tally, tallies: [Tally], leg: Leg) {
  spec gain =
    pairs_with(longer, tallies, leg, most_minutes - 1) - pairs_with(longer, tallies, leg, 0)
  claim gain >= 0
  claim (gain > 0) == any shorter in tallies { is_evidence(longer, shorter, leg) }

  if tallies.size > 0 { counted_with(longer, tallies[..tallies.size - 1], leg) }
}

// What the brief says a leg's time is, in words that claims can use. Nothing here runs, and it
// calls none of the code that it judges.
import ../share/hill { HalfMinutes, LandmarkId, Leg, most_minutes }
import ../share/network { Timing }
import ./state { Tally }

// Whether `longer` is `shorter` with this leg added at its end or its start.
pub spec fn adds(longer: [LandmarkId], shorter: [LandmarkId], leg: Leg) -> Bool {
  (shorter.last() == leg.from and longer == shorter + [leg.to])
    or (shorter.first() == leg.to and longer == [leg.from] + shorter)
}

// The number of pairs of trips in which one adds this leg to the other, and took at most `most`
// minutes longer. That includes those in which it took no longer.
pub spec fn pairs(tallies: [Tally], leg: Leg, most: Int) -> Int {
  tallies.sum(longer => pairs_with(longer, tallies, leg, most))
}

pub spec fn pairs_with(longer: Tally, tallies: [Tally], leg: Leg, most: Int) -> Int {
  tallies.sum(shorter => {
    if adds(longer.trail, shorter.trail, leg) { pairs_of(longer, shorter, most) } else { 0 }
  })
}

pub spec fn pairs_of(longer: Tally, shorter: Tally, most: Int) -> Int {
  if longer.minutes - shorter.minutes <= most { longer.trips * shorter.trips } else { 0 }
}

// The number of a leg's positive differences that are at most this many minutes.
pub spec fn positive_up_to(tallies: [Tally], leg: Leg, most: Int) -> Int {
  pairs(tallies, leg, most) - pairs(tallies, leg, 0)
}

pub spec fn positive(tallies: [Tally], leg: Leg) -> Int {
  positive_up_to(tallies, leg, most_minutes - 1)
}

// Whether some trip that adds this leg to another took longer than it.
pub spec fn has_evidence(tallies: [Tally], leg: Leg) -> Bool {
  any longer in tallies {
    any shorter in tallies { is_evidence(longer, shorter, leg) }
  }
}

spec fn is_evidence(longer: Tally, shorter: Tally, leg: Leg) -> Bool {
  longer.trips > 0
    and shorter.trips > 0
    and adds(longer.trail, shorter.trail, leg)
    and longer.minutes > shorter.minutes
}

pub proof fn evidence_is_counted(tallies: [Tally], leg: Leg) {
  claim (positive(tallies, leg) > 0) == has_evidence(tallies, leg)

  counted_among(tallies, tallies, leg)
}

proof fn counted_among(longers: [Tally], tallies: [Tally], leg: Leg) {
  spec gain = longers.sum(longer => pairs_with(longer, tallies, leg, most_minutes - 1))
    - longers.sum(longer => pairs_with(longer, tallies, leg, 0))
  claim gain >= 0
  claim (gain > 0) == any longer in longers {
    any shorter in tallies { is_evidence(longer, shorter, leg) }
  }

  if longers.last() is some(longer) {
    counted_among(longers[..longers.size - 1], tallies, leg)
    counted_with(longer, tallies, leg)
  }
}

proof fn counted_with(longer: Tally, tallies: [Tally], leg: Leg) {
  spec gain =
    pairs_with(longer, tallies, leg, most_minutes - 1) - pairs_with(longer, tallies, leg, 0)
  claim gain >= 0
  claim (gain > 0) == any shorter in tallies { is_evidence(longer, shorter, leg) }

  if tallies.size > 0 { counted_with(longer, tallies[..tallies.size - 1], leg) }
}

// Whether this is what the trips say about this leg, in this direction.
pub spec fn is_timing(tallies: [Tally], leg: Leg, timing: Timing) -> Bool {
  timing.differences == positive(tallies, leg)
    and timing.set_aside == pairs(tallies, leg, 0)
    and if timing.time is some(time) {
      is_median(tallies, leg, time)
    } else {
      timing.differences == 0
    }
}

// The sum of the middle two positive differences is their mean in half minutes. If there's a single
// middle one, it's both of them.
spec fn is_median(tallies: [Tally], leg: Leg, time: HalfMinutes) -> Bool {
  count = positive(tallies, leg)
  any low in 1..most_minutes {
    is_at_rank(tallies, leg, low, (count - 1) / 2)
      and is_at_rank(tallies, leg, time - low, count / 2)
  }
}

// Whether this difference would be at this index if the positive ones were listed in order.
spec fn is_at_rank(tallies: [Tally], leg: Leg, minutes: Int, rank: Int) -> Bool {
  1 <= minutes < most_minutes
    and positive_up_to(tallies, leg, minutes - 1) <= rank < positive_up_to(tallies, leg, minutes)
}

// Whether the leg has a time just when it has evidence, and only if someone walked it this way.
pub spec fn is_earned(tallies: [Tally], leg: Leg, timing: Timing) -> Bool {
  (timing.time is not none) == has_evidence(tallies, leg)
    and (timing.time is none
      or any tally in tallies { tally.trips > 0 and walks(tally.trail, leg) })
}

spec fn walks(trail: [LandmarkId], leg: Leg) -> Bool {
  any i in 1..trail.size { trail[i - 1] == leg.from and trail[i] == leg.to }
}

pub proof fn times_are_earned(tallies: [Tally], leg: Leg, timing: Timing) {
  claim if is_timing(tallies, leg, timing) { is_earned(tallies, leg, timing) }

  evidence_is_counted(tallies, leg)
}

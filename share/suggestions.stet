// Trips that would give a time to a leg that has none. They're built on the courier's own trails,
// so a suggestion says nothing about where anyone else has been.
import ./hill { LandmarkId, Leg, longest_trail }
import ./network { Network, Stretch }

// `trail` is one of the courier's trails, with `untimed` added at one end.
pub data Suggestion { untimed: Stretch, trail: List<LandmarkId> }

// Gives one for each untimed leg that touches an end of a trail, with the shortest trips first.
pub fn for_trails(network: Network, trails: [List<LandmarkId>]) -> List<Suggestion> {
  usable = trails.filter(trail => trail.size < longest_trail and is_open(network, trail))
  gaps = network.all_stretches().filter(it => it.timing.time is none and not it.path.is_closed)
  suggestions = gaps.filter_map(gap => {
    trips = usable.filter_map(trail => extended(trail, Leg { from: gap.from.id, to: gap.to.id }))
    Suggestion { untimed: gap, trail: try trips.min_by(trail => trail.size) }
  })

  suggestions.sorted_by(suggestion => suggestion.trail.size)
}

fn is_open(network: Network, trail: [LandmarkId]) -> Bool {
  hill.legs_of(trail).all(leg => network.stretch(leg)?.path.is_closed == false)
}

fn extended(trail: List<LandmarkId>, leg: Leg) -> List<LandmarkId>? {
  var longer = copy trail
  if trail.last() == leg.from {
    longer.push(leg.to)
  } else if trail.first() == leg.to {
    longer.insert(0, leg.from)
  } else {
    return none
  }

  longer
}

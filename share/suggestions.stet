// Trips that would give a time to a leg that has none. They're built on the courier's own routes,
// so a suggestion says nothing about where anyone else has been.
import ./hill { LandmarkId, Leg, most_stops }
import ./network { Network, Stretch }

// `stops` is one of the courier's routes, with `untimed` added at one end.
pub data Suggestion { untimed: Stretch, stops: List<LandmarkId> }

// Gives one for each untimed leg that touches an end of a route, with the shortest trips first.
pub fn for_routes(network: Network, routes: [List<LandmarkId>]) -> List<Suggestion> {
  usable = routes.filter(route => route.size < most_stops and is_open(network, route))
  gaps = network.all_stretches().filter(it => it.timing.time is none and not it.path.is_closed)
  suggestions = gaps.filter_map(gap => {
    trips = usable.filter_map(route => extended(route, Leg { from: gap.from.id, to: gap.to.id }))
    Suggestion { untimed: gap, stops: try trips.min_by(stops => stops.size) }
  })

  suggestions.sorted_by(suggestion => suggestion.stops.size)
}

fn is_open(network: Network, route: [LandmarkId]) -> Bool {
  hill.legs_of(route).all(leg => network.stretch(leg)?.path.is_closed == false)
}

fn extended(route: List<LandmarkId>, leg: Leg) -> List<LandmarkId>? {
  var stops = copy route
  if route.last() == leg.from {
    stops.push(leg.to)
  } else if route.first() == leg.to {
    stops.insert(0, leg.from)
  } else {
    return none
  }

  stops
}

// Trips that a courier can enter with one tap: those they've made lately, and those that would
// help.
import ../../share/arrows
import ../../share/hill { LandmarkId }
import ../../share/network { Network }
import ../../share/suggestions
import ./wording

const most_listed = 3

pub view TripIdeas(network: Network, routes: List<List<LandmarkId>>, on.choose: List<LandmarkId>) {
  live recent =
    routes.filter(route => network.stretches(hill.legs_of(route)).size == route.size - 1)
  live helpful = suggestions.for_routes(network, routes)

  <aside class="stack">
    if not @recent.is_empty() {
      <h2>"Your recent routes"</h2>
      <div class="ideas recent">
        for i, route in @recent if i < most_listed key i {
          <button class="plain" on.click={on.choose(route)}>{trail(network, route)}</button>
        }
      </div>
    }
    if not @helpful.is_empty() {
      <h2>"If you're going that way"</h2>
      <div class="ideas helpful">
        for i, suggestion in @helpful if i < most_listed key i {
          <button class="plain" on.click={on.choose(suggestion.stops)}>
            <span>{trail(network, suggestion.stops)}</span>
            <small>"Could give {wording.leg(suggestion.untimed)} its first time"</small>
          </button>
        }
      </div>
    }
  </aside>
}

fn trail(network: Network, stops: [LandmarkId]) -> Text {
  arrows.between(stops.map(id => network.name_of(id)))
}

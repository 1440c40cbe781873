// Trips that a courier can enter with one tap: those they've made lately, and those that would
// help.
import ../../share/arrows
import ../../share/hill { LandmarkId }
import ../../share/network { Network }
import ../../share/suggestions
import ./wording

const most_listed = 3

pub view TripIdeas(network: Network, trails: List<List<LandmarkId>>, on.choose: List<LandmarkId>) {
  live recent =
    trails.filter(trail => network.stretches(hill.legs_of(trail)).size == trail.size - 1)
  live helpful = suggestions.for_trails(network, trails)

  <aside class="stack">
    if not @recent.is_empty() {
      <h2>"Your recent routes"</h2>
      <div class="ideas recent">
        for i, trail in @recent if i < most_listed key i {
          <button class="plain" on.click={on.choose(trail)}>{with_arrows(network, trail)}</button>
        }
      </div>
    }
    if not @helpful.is_empty() {
      <h2>"If you're going that way"</h2>
      <div class="ideas helpful">
        for i, suggestion in @helpful if i < most_listed key i {
          <button class="plain" on.click={on.choose(suggestion.trail)}>
            <span>{with_arrows(network, suggestion.trail)}</span>
            <small>"Could give {wording.leg(suggestion.untimed)} its first time"</small>
          </button>
        }
      </div>
    }
  </aside>
}

fn with_arrows(network: Network, trail: [LandmarkId]) -> Text {
  arrows.between(trail.map(id => network.name_of(id)))
}

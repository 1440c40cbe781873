// The map as this tab last saw it, so that a round's screens never have to wait for the server.
import json
import ../../share/network { Network }
import ../../src/map
import ./layout { Shell }

// It's stored too, since the page may be reloaded on a screen that has no map.
var seen = json.try_decode<Network>(Storage.get(:session, "map") else "")

fn remember(network: Network) {
  @seen = network
  _ = Storage.set(:session, "map", json.encode(network))  // If it's full, only a reload loses it.
}

// Goes around each screen that shows the map or its times.
pub view MapShell(children: view()) in Shell {
  live latest = Server.map.show()

  task remember_latest {
    restart on @latest

    if @latest is some(network) { remember(network) }
  }

  children()
}

// Draws `screen` with the newest map that there is, and waits only if this tab has seen none.
pub view WithMap(screen: view(Network)) {
  live latest = Server.map.show()

  if (@latest else @seen) is some(network) {
    screen(network)
  } else if @latest.failure is some(error) {
    <div class="empty"><h1>{error.message}</h1></div>
  } else {
    <p class="muted" role="status">"Loading the map…"</p>
  }
}

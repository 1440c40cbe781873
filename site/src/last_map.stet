// The map as this tab last saw it, so that a round's screens never have to wait for the server.
import ../../share/network { Network }
import ../../src/map
import ./kept_in_tab
import ./layout { Shell }

// Goes around each screen that shows the map or its times.
pub view MapShell(children: view()) in Shell {
  live latest = Server.map.show()

  task remember_latest {
    restart on @latest

    if @latest is some(network) { kept_in_tab.set_map(network) }
  }

  children()
}

// Draws `screen` with the newest map that there is, and waits only if this tab has seen none.
pub view WithMap(screen: view(Network)) {
  live latest = Server.map.show()

  if (@latest else kept_in_tab.map) is some(network) {
    screen(network)
  } else if @latest.failure is some(error) {
    <div class="empty"><h1>{error.message}</h1></div>
  } else {
    <p class="muted" role="status">"Loading the map…"</p>
  }
}

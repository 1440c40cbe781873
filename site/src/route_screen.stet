// The first screen.
import ../../src/map
import ./hill_map { HillMap }
import ./layout { Shell }

view RouteScreen() at "/" in Shell {
  live network = await Server.map.show()

  <HillMap network={@network} on.pick={}/>
}

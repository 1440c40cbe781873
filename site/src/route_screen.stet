// The first screen.
import ../../src/map
import ./layout { Shell }

view RouteScreen() at "/" in Shell {
  live network = await Server.map.show()

  <h1>"Landmarks"</h1>
  <ul class="list">
    for landmark in @network.landmarks { <li>{landmark.name}</li> }
  </ul>
}

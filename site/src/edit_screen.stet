// A dispatcher places landmarks on the hill, and drags them about.
import ../../share/hill { LandmarkId, Spot }
import ../../share/network { Landmark, Network }
import ../../src/account
import ../../src/landmarks
import ../../src/map
import ./hill_map { Drawing, Key }
import ./landmark_forms { LandmarkEditor, NewLandmarkForm }
import ./last_map { MapShell }
import ./map_labels { Focus }
import ./map_spots
import ./path_forms { PathsFrom }

view EditScreen(edit landmark: LandmarkId? = none) at "/edit" in MapShell {
  live network = await Server.map.show()
  live is_dispatcher = await Server.account.is_dispatcher()

  <title>"Edit the map"</title>
  if @is_dispatcher {
    <MapEditor saved={@network} selected={edit @landmark}/>
  } else {
    <h1>"Only a dispatcher can edit the map."</h1>
  }
}

// A landmark that's being dragged. The pointer has gone `dx` and `dy` pixels since it was pressed.
data Drag { id: LandmarkId, start: Spot, spot: Spot, dx: F64 = 0.0, dy: F64 = 0.0 }

const click_slack = 6.0  // A press that wanders by fewer pixels than this is only a click.

fn Drag.follow(edit self, event: PointerEvent) {
  @dx += event.dx
  @dy += event.dy
  is_click = @dx.abs() < click_slack and @dy.abs() < click_slack
  @spot = if is_click {
    @start
  } else {
    map_spots.shifted(@start, @dx / event.width, @dy / event.height)
  }
}

view MapEditor(saved: Network, edit selected: LandmarkId?) {
  var new_spot = Spot { across: 50, height: 50 }
  var drag: Drag? = none

  // A landmark stays where it was dropped while that's being saved.
  live network = Network {
    ..saved,
    landmarks: saved.landmarks.map(landmark => Landmark {
      ..landmark,
      spot: if @drag is some(held) and held.id == landmark.id {
        held.spot
      } else {
        Server.landmarks.move.pending_for(landmark.id)?.spot else landmark.spot
      },
    }),
  }

  live editing = @network.landmarks.first_where(landmark => landmark.id == @selected)

  fn grab(id: LandmarkId) {
    spot = @network.landmark(id)?.spot else return
    @drag = Drag { id, start: spot, spot }
  }

  fn drop() {
    held = @drag.take() else return
    if held.spot != held.start { Server.landmarks.move(held.id, held.spot) }
  }

  <div class="beside-map">
    <div class="stack">
      <h1>"Edit the map"</h1>
      if @editing is some(landmark) {
        <LandmarkEditor
          key={landmark.id}
          network={@network}
          landmark={landmark}
          on.close={@selected = none}
        />
        <PathsFrom key={landmark.id} network={@network} landmark={landmark}/>
      } else {
        <NewLandmarkForm spot={edit @new_spot} on.add={@selected = value}/>
        <p class="muted">
          "Drag a landmark to move it, or press it to rename it and add its paths. Press a path's times to change or close that path."
        </p>
      }
    </div>
    <figure>
      <div
        class="map-frame editing"
        on.pointermove={if edit @drag is some(held) { held.follow(event) }}
        on.pointerup={drop()}
        on.pointercancel={@drag = none}
      >
        <Drawing
          network={@network}
          focus={
            if @editing is some(landmark) {
              Focus { marked: [landmark.id] }
            } else {
              Focus { new_spot: @new_spot }
            }
          }
          on.pick={@selected = value}
          on.grab={grab(value)}
          on.miss={(@selected, @new_spot) = (none, value)}
        />
      </div>
      <Key/>
    </figure>
  </div>
}

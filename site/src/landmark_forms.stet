// The forms beside the map that add and change a landmark.
import calls
import editing { Draft }
import icons { Icon }
import widgets/dialog
import ../../share/hill { LandmarkId, Percent, Spot }
import ../../share/network { Landmark, Network }
import ../../src/landmarks
import ./layout { Field }

pub view NewLandmarkForm(edit spot: Spot, on.add: LandmarkId) {
  fn add(name: hill.LandmarkName) {
    id = await Server.landmarks.add(name, @spot)
    await on.add(id)
  }

  // allow(unchecked-edit): The sliders hold a new landmark's spot, so nothing saved is replaced.
  <form class="card" on.submit={await add(form)}>
    <h2>"New landmark"</h2>
    <p class="muted">"Press the map where it goes. Higher on the map means higher up the hill."</p>
    <Field label="Name" name="name" required autocomplete="off"/>
    <SpotSliders spot={@spot} on.move={@spot = value}/>
    <button class="primary">"Add landmark"</button>
  </form>
}

pub view LandmarkEditor(network: Network, landmark: Landmark, on.close) {
  live decision = calls.deciding_on((landmark.id, Text(landmark.name)))
  var name = Draft.of(landmark.name)

  fn remove() {
    detail = "Trips that passed it are kept. If you add it again, its times start from nothing."
    if await dialog.confirm(
      "Remove {landmark.name}?",
      detail: detail,
      accept: "Remove",
      is_destructive: true,
    ) {
      await Server.landmarks.remove(@decision.seen)
    }
  }

  <div class="card stack">
    <div class="row">
      <h2>{landmark.name}</h2>
      <button class="ghost small end" on.click={on.close()}>
        <Icon name={icons.plus}/>"New landmark"
      </button>
    </div>
    <form
      class="rename"
      edits={edit @name}
      key={landmark.id}
      on.submit={await Server.landmarks.rename(landmark.id, form)}
    >
      <Field label="Name" value={edit @name} required autocomplete="off"/>
      <button>"Rename"</button>
    </form>
    <SpotSliders spot={landmark.spot} on.move={Server.landmarks.move(landmark.id, value)}/>
    if network.neighbors(landmark.id).is_empty() {
      <button class="danger" on.click={await remove()}>"Remove this landmark"</button>
    } else {
      <small class="muted">"To remove this landmark, first remove its paths."</small>
    }
  </div>
}

// These do for a keyboard what pressing and dragging do for a pointer.
view SpotSliders(spot: Spot, on.move: Spot) {
  <div class="sliders">
    <Slider
      label="Left to right"
      percent={spot.across}
      on.slide={on.move(Spot { ..spot, across: value })}
    />
    <Slider
      label="Foot to top"
      percent={spot.height}
      on.slide={on.move(Spot { ..spot, height: value })}
    />
  </div>
}

view Slider(label: Str, percent: Percent, on.slide: Percent) {
  <label>
    {label} <input type="range" min="0" max="100" value={percent} on.change={on.slide(value)}/>
  </label>
}

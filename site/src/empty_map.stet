// What a screen shows before there's a map.
import icons { Icon }
import widgets/dialog
import ./sample

pub view EmptyMap(is_dispatcher: Bool = false) {
  <div class="empty">
    <Icon name={icons.mountain}/>
    <h1>"There's no map yet"</h1>
    if is_dispatcher {
      <p>"List the landmarks that couriers know, and the alleys and stairs between them."</p>
      <div class="row">
        <a class="button primary" href="/edit">"Draw the map"</a>
        <button on.click={if await confirm_sample() { sample.load() }}>
          "Try a sample"
        </button>
      </div>
    } else {
      <p>"Landmarks will appear here as soon as a dispatcher adds them."</p>
    }
  </div>
}

fn confirm_sample() -> Bool {
  await dialog.confirm(
    "Load a made-up neighborhood?",
    detail: "It's saved like a real one, and can only be removed piece by piece, so use a server that's just for trying things.",
    accept: "Load it",
  )
}

// The forms with which a dispatcher adds, changes, closes and removes a path.
import calls
import editing { Draft }
import router
import widgets/dialog
import widgets/toasts
import ../../share/hill { LandmarkId, PathKind }
import ../../share/network { Landmark, Network, Path, PathDetails }
import ../../src/paths
import ./landmark_picker { LandmarkPicker }
import ./layout { Field }

// A landmark's paths, and a form for adding another.
pub view PathsFrom(network: Network, landmark: Landmark) {
  live neighbors = network.neighbors(landmark.id)
  var to: LandmarkId? = none
  var draft = Draft.of(PathDetails { name: "", kind: :alley })

  fn add(details: PathDetails) {
    end = @to else fail calls.invalid("Choose the landmark at its other end.")
    await Server.paths.add(landmark.id, end, details)
    @to = none
  }

  <form
    class="card"
    edits={edit @draft}
    key={landmark.id}
    on.submit={
      await add(form)
      form.reset()
    }
  >
    <h2>"Paths from here"</h2>
    if not @neighbors.is_empty() {
      <div class="choices">
        for other in @neighbors {
          <a class="button small" href="/paths/{landmark.id}/{other.id}">"To {other.name}"</a>
        }
      </div>
    }
    <LandmarkPicker
      label="New path to"
      landmarks={network.landmarks}
      chosen={@to}
      unsuggested={[landmark.id] + @neighbors.map(other => other.id)}
      on.pick={@to = value}
    />
    <PathFields draft={edit @draft}/>
    <button class="primary">"Add path"</button>
  </form>
}

pub view PathEditor(path: Path) {
  live decision = calls.deciding_on((path.ends, path.details))
  var draft = Draft.of(path.details)

  fn remove() {
    detail = "Nobody will be able to report a trip along it. If it's only blocked for now, close it instead."
    if await dialog.confirm(
      "Remove this path?",
      detail: detail,
      accept: "Remove",
      is_destructive: true,
    ) {
      await Server.paths.remove(@decision.seen)
      router.replace("/edit")
    }
  }

  <aside class="card stack">
    <h2>"Change this path"</h2>
    <form
      edits={edit @draft}
      key={path.ends}
      on.submit={
        await Server.paths.update(path.ends, form)
        toasts.show("Saved", kind: :success)
      }
    >
      <PathFields draft={edit @draft}/>
      <div class="row">
        <button class="primary">"Save"</button>
        <button
          type="button"
          on.click={await Server.paths.set_closed(path.ends, not path.is_closed)}
        >
          if path.is_closed { "Open it again" } else { "Close it for now" }
        </button>
        <button type="button" class="ghost danger" on.click={await remove()}>"Remove path"</button>
      </div>
    </form>
  </aside>
}

view PathFields(edit draft: Draft<PathDetails>) {
  <div class="path-fields">
    <label>
      "Kind"
      <select value={edit @draft.kind}>
        for kind in PathKind.all { <option value={kind.name}>{kind.label}</option> }
      </select>
    </label>
    <Field label="Its name, if any" value={edit @draft.name} autocomplete="off"/>
  </div>
}

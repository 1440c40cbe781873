// A courier taps the landmarks that they passed, and enters the whole trip's minutes.
import browser
import calls
import icons { Icon }
import locale
import router
import widgets/toasts
import ../../share/hill { LandmarkId, Leg, Minutes, Trail, longest_trail }
import ../../share/network { Network }
import ../../src/map
import ../../src/trips
import ./empty_map { EmptyMap }
import ./hill_map { HillMap }
import ./kept_in_tab
import ./landmark_picker { LandmarkPicker }
import ./last_map { MapShell }
import ./layout { Field }
import ./privacy_note { PrivacyNote }
import ./trip_draft { TripDraft }
import ./trip_ideas { TripIdeas }
import ./wording

// Goes to this screen, with these landmarks already entered.
pub fn open(trail: List<LandmarkId>) {
  kept_in_tab.set_trip(TripDraft { trail })
  router.push("/report")
}

view ReportScreen() at "/report" in MapShell {
  live network = await Server.map.show()
  live recent_trails = await Server.trips.recent_routes()

  <TripEntry
    network={@network}
    recent_trails={@recent_trails}
    draft={kept_in_tab.trip}
    on.change={kept_in_tab.set_trip(value)}
    on.save={kept_in_tab.set_trip(trip_draft.blank)}
  />
}

// The caller keeps the draft, and clears it once it's saved. `children` go under the heading.
pub view TripEntry(
  network: Network,
  recent_trails: List<List<LandmarkId>>,
  draft: TripDraft,
  on.change: TripDraft,
  on.save: Trail,
  children: view(),
) {
  live trail = draft.trail

  // The landmarks are cleared once they're saved, so a change to them before then would be lost.
  live is_locked = trip_draft.is_saving

  fn set_trail(next: List<LandmarkId>) { on.change(TripDraft { ..draft, trail: next }) }

  fn pass(id: LandmarkId) {
    if @trail.last() == id { return }
    if @is_locked {
      toasts.show("Wait until this trip has been saved.", kind: :warning)
    } else if @trail.size >= longest_trail {
      toasts.show("A trip can pass up to {longest_trail} landmarks.", kind: :warning)
    } else if @trail.last() is some(last) and network.stretch(Leg { from: last, to: id }) is none {
      (from, to) = (network.name_of(last), network.name_of(id))
      toasts.show("No path joins {from} and {to}. Tap each landmark on the way.", kind: :warning)
    } else {
      set_trail(@trail + [id])
    }
  }

  <title>"Report a trip"</title>
  if network.landmarks.is_empty() {
    <EmptyMap/>
  } else {
    <div class="beside-map">
      <div class="stack">
        <h1>"Report a trip"</h1>
        children()
        <TrailSoFar
          network={network}
          trail={@trail}
          is_locked={@is_locked}
          on.change={set_trail(value)}
          on.pass={pass(value)}
        />
        <MinutesForm
          network={network}
          draft={draft}
          on.change={on.change(value)}
          on.save={await on.save(value)}
        />
        <PrivacyNote/>
        if @trail.is_empty() {
          <TripIdeas network={network} trails={recent_trails} on.choose={set_trail(value)}/>
        }
      </div>
      <HillMap
        network={network}
        route={hill.legs_of(@trail)}
        marked={@trail}
        on.pick={pass(value)}
      />
    </div>
  }
}

// The landmarks so far, and those that could come next.
view TrailSoFar(
  network: Network,
  trail: List<LandmarkId>,
  is_locked: Bool,
  on.change: List<LandmarkId>,
  on.pass: LandmarkId,
) {
  <div class="stack" tabindex="-1">
    if trail.last() is some(last) {
      <ol class="trail" aria-label="Landmarks passed">
        for i, id in trail key i { <li>{network.name_of(id)}</li> }
      </ol>
      <fieldset disabled={is_locked}>
        <legend>"Where next?"</legend>
        <div class="choices">
          for next in network.neighbors(last) {
            <button aria-label="On to {next.name}" on.click={on.pass(next.id)}>
              <Icon name={icons.plus}/>
              {next.name}
            </button>
          }
        </div>
      </fieldset>
      <div class="row">
        <button
          class="ghost small"
          disabled={is_locked}
          on.click={on.change(trail[..trail.size - 1])}
        >
          <Icon name={icons.undo_2}/>"Undo"
        </button>
        <button class="ghost small" disabled={is_locked} on.click={on.change([])}>
          <Icon name={icons.x}/>"Start over"
        </button>
      </div>
    } else {
      <LandmarkPicker
        label="Where did you start?"
        landmarks={network.landmarks}
        chosen={none}
        on.pick={on.pass(value)}
      />
      <p class="muted">"Or tap the landmarks that you passed on the map, in order."</p>
    }
  </div>
}

view MinutesForm(network: Network, draft: TripDraft, on.change: TripDraft, on.save: Trail) {
  var taught: List<Leg>? = none  // what the trip that was last saved helps to time

  task forget_last_trip {
    run while not draft.trail.is_empty()

    @taught = none
  }

  fn keep_minutes(minutes: Text) { on.change(TripDraft { ..draft, minutes }) }

  fn save(minutes: Minutes) {
    trail = Trail.of(draft.trail)
      else fail calls.invalid("Choose from 2 to {longest_trail} landmarks first.")
    on.change(draft.maybe_saved())
    @taught = await Server.trips.report(trail, minutes) catch error {
      if error.kind is not :uncertain { keep_minutes("{minutes}") }
      fail error
    }

    await on.save(trail)
  }

  // allow(unchecked-edit): The minutes are a new trip's, so nothing saved is replaced.
  <form
    class="card"
    hidden={draft.trail.size < 2}
    data-never-store=""
    on.submit={
      await save(form)
      form.reset()
    }
  >
    // It's filled in just once, so it still shows the minutes after a save takes them from the
    // draft.
    <Field
      label="Minutes for the whole trip"
      name="minutes"
      on.mount={element.value = draft.minutes}
      on.input={keep_minutes(value)}
      inputmode="numeric"
      autocomplete="off"
      required
    />
    <button class="primary">"Save trip"</button>
  </form>
  <div role="status">
    if @taught is some(legs) { <Thanks network={network} legs={legs}/> }
  </div>
}

view Thanks(network: Network, legs: List<Leg>) {
  live names = network.stretches(legs).map(wording.leg)

  <p class="alert success">
    if @names.is_empty() {
      "Trip saved. It will count once there's a slower trip with one leg more, or a quicker one with one leg less."
    } else {
      "Trip saved. It helps to time {locale.list(@names)}."
    }
  </p>
}

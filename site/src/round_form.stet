// Entering a round: its start, its stops and what they come after, and its finish.
import icons { Icon }
import ../../share/hill { LandmarkId }
import ../../share/network { Network }
import ../../share/round { Finish, Round, Stop }
import ./kept_round
import ./landmark_picker { LandmarkPicker }

pub view StartPicker(network: Network, start: LandmarkId?) {
  <LandmarkPicker
    label="Start"
    landmarks={network.landmarks}
    chosen={start}
    on.pick={kept_round.choose(network, :start, value)}
  />
}

// Each change is kept as it's made, so the page has no typing to put back.
pub view RoundForm(network: Network, round: Round) {
  <fieldset class="stack" disabled={round.is_finish_done} data-never-store="">
    <StartPicker network={network} start={round.start}/>
    <LandmarkPicker
      label="Add a stop"
      landmarks={network.landmarks}
      chosen={none}
      on.pick={kept_round.choose(network, :stop, value)}
    />
    if not round.left().is_empty() {
      <ul class="entered" aria-label="Stops, as they were entered">
        for stop in round.left() {
          <EnteredStop network={network} round={round} stop={stop}/>
        }
      </ul>
    }
    <FinishFields network={network} finish={round.finish}/>
    <label>
      <input
        type="checkbox"
        checked={round.no_stairs}
        on.change={kept_round.change(it => it.no_stairs = checked)}
      />
      "No stairs"
    </label>
  </fieldset>
}

view EnteredStop(network: Network, round: Round, stop: Stop) {
  live name = kept_round.name_of(network, stop.id)

  <li>
    <b>{@name}</b>
    <select
      aria-label="When to stop at {@name}"
      value={stop.after}
      on.change={
        id = stop.id
        kept_round.change(it => it.set_after(id, value), about: @name)
      }
    >
      <option value="">"Any time"</option>
      for other in round.stops if other.id != stop.id {
        <option value="{other.id}">"After {kept_round.name_of(network, other.id)}"</option>
      }
    </select>
    <button
      class="ghost icon"
      aria-label="Drop {@name}"
      title="Drop {@name}"
      on.click={
        id = stop.id
        kept_round.change(it => it.drop(id))
      }
    >
      <Icon name={icons.x}/>
    </button>
  </li>
}

table Ending   | label: Str {
  at_start     | "Back at the start"
  elsewhere    | "At another landmark"
  at_last_stop | "At whichever stop comes last"
}

view FinishFields(network: Network, finish: Finish) {
  var is_choosing = false  // They've asked for another landmark, and not yet said which.

  live chosen = if finish is :at(id) { id } else { none }
  live ending: Ending = if @is_choosing or @chosen is not none {
    :elsewhere
  } else if finish is :at_start {
    :at_start
  } else {
    :at_last_stop
  }

  fn choose(picked: Ending) {
    @is_choosing = picked is :elsewhere
    match picked {
      :at_start => kept_round.change(it => it.set_finish(:at_start))
      :at_last_stop => kept_round.change(it => it.set_finish(:at_last_stop))
      :elsewhere => {}
    }
  }

  <label>
    "Finish"
    <select value={@ending} on.change={choose(value)}>
      for option in Ending.all { <option value={option.name}>{option.label}</option> }
    </select>
  </label>
  if @ending is :elsewhere {
    <LandmarkPicker
      label="Finish at"
      landmarks={network.landmarks}
      chosen={@chosen}
      on.pick={kept_round.choose(network, :finish, value)}
    />
  }
}

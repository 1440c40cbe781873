// The two settings that a round's clock times are worked out from.
import icons { Icon }
import widgets/toasts
import ../../share/clock { MinuteOfDay }
import ../../share/round { DoorMinutes, Round, most_door_minutes }
import ./kept_round

// The field gives text, since the page would refuse a number itself, without saying why.
fn enter_door_minutes(typed: Str) {
  if typed.trim().to_int() is some(number) and DoorMinutes.of(number) is some(minutes) {
    kept_round.change(it => it.set_door_minutes(minutes))
  } else {
    reason = "Minutes at each door must be a whole number from 0 to {most_door_minutes}."
    toasts.show(reason, kind: :warning)
  }
}

// The fields wait for a whole entry, or 31 would be kept as 3 before it was refused.
pub view ClockFields(round: Round) {
  fn leave_at(minute: MinuteOfDay?) { kept_round.change(it => it.set_leave_at(minute)) }

  <fieldset class="clock-fields" disabled={round.is_finish_done} data-never-store="">
    <label>
      "Leave at"
      <input
        type="time"
        value={round.leave_at.map(clock.time_at)}
        on.change={leave_at(value.map(clock.minute_of))}
      />
    </label>
    // Not every browser's time field has a way to empty it.
    <button
      class="ghost icon"
      aria-label="Empty Leave at"
      title="Empty Leave at"
      disabled={round.leave_at is none}
      on.click={leave_at(none)}
    >
      <Icon name={icons.x}/>
    </button>
    <label>
      "Minutes at each door"
      <input
        inputmode="numeric"
        autocomplete="off"
        value="{round.door_minutes}"
        on.change={enter_door_minutes(value)}
      />
    </label>
  </fieldset>
}

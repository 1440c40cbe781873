// The courier's round, which is kept in their browser and never sent to the server.
import format { Flat }
import json { Json }
import locale
import storage
import time
import widgets/toasts
import ../../share/clock
import ../../share/hill { LandmarkId }
import ../../share/network { Network }
import ../../share/round { Refusal, Round, most_stops }
import ./trip_draft { TripDraft }

// A part that's being reported. It's fixed when Report opens, since the plan may change meanwhile.
// The courier may correct the draft, and `end` stays where the part was to end.
pub data PartReport { key id: Text, end: LandmarkId, draft: Flat<TripDraft> }

// `names` has what each landmark was called when it was chosen, in case it's removed from the map.
data Kept { round: Round? = none, names: Map<LandmarkId, Text> = Map(), report: PartReport? = none }

pub PartReport is Json
Kept is Json

// Each account has its own value. In this area, it outlasts a sign-out and a killed browser.
live kept = storage.slot("round", Kept {}, area: :unsent)

pub live current = @kept.value.round
pub live report = @kept.value.report

pub fn name_of(network: Network, id: LandmarkId) -> Text {
  network.landmark(id)?.name else @kept.value.names.get(id) else network.name_of(id)
}

pub fn clear() { @kept.set(Kept {}) }

pub fn set_report(report: PartReport?) { @kept.change(it => it.report = report) }

pub type Choice = start | stop | finish

// Choosing a start begins a round, if there's none.
pub fn choose(network: Network, choice: Choice, id: LandmarkId) {
  name = network.name_of(id)
  @kept.change(it => {
    var round = it.round else Round(id)
    match choice {
      :start => round.set_start(id)
      :stop => round.add(id)
      :finish => round.set_finish(:at(id))
    }

    it.round = round
    it.names[id] = name
  }) catch refusal {
    toasts.show(reason(refusal, name), kind: :warning)
  }
}

// If the change may be refused because of one landmark, `about` is its name, for the message.
pub fn change(make_change: pure fn(edit Round) fails Refusal, about: Str = "That landmark") {
  @kept.change(it => {
    if edit it.round is some(round) { make_change(edit round) }
  }) catch refusal {
    toasts.show(reason(refusal, about), kind: :warning)
  }
}

pub fn tick(id: LandmarkId) {
  now = Clock.now()
  offset = locale.utc_offset(now) else panic("a browser knows its own time zone")
  minute = clock.minute_of(time.time_of_day(now + offset))
  change(it => it.tick(id, minute))
}

fn reason(refusal: Refusal, name: Str) -> Text {
  match refusal {
    :too_many => "{name} wasn't added, since a round can have up to {most_stops} stops."
    :repeated => "{name} is already a stop."
    :is_start => "{name} is the start, so it can't be a stop too."
    :is_finish => "{name} is the finish, so it can't be a stop too."
    :is_stop => "{name} is a stop, so it can't be the start or the finish too."
    :circle => "That would make a circle, in which {name} waits on itself."
    :not_left => "That stop has just been ticked off or dropped."
    :over => "This round is over. Undo the last tick, or start a new round."
  }
}

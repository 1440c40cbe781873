// What a tab keeps for whoever is signed in. It lasts through a reload, and a sign-out erases it.
// If the storage is full, only a reload loses it.
//
// This uses `Storage` by hand, though kept_round.stet has a slot. With a second slot in the page,
// `stet build` reports a break of the claim in `people.remove`, which no slot has a part in.
import format { Flat }
import json { Json }
import ../../share/network { Network }
import ./trip_draft { TripDraft }

fn stored<T: Json + Owned>(key: Str) -> T? { json.try_decode<T>(try Storage.get(:session, key)) }
fn store<T: Json>(key: Str, value: T) { _ = Storage.set(:session, key, json.encode(value)) }

// ## What the courier has entered
// That's Report's trip, and the search of My trips. They aren't in the address, since the browser's
// history would show that to the next person.

data Entered { trip: Flat<TripDraft> = Flat(trip_draft.blank), search: Text = "" }

Entered is Json

var entered = stored<Entered>("trip") else Entered {}

fn keep(next: Entered) {
  @entered = next
  store("trip", next)
}

pub live trip = @entered.trip.value
pub live search = @entered.search

pub fn set_trip(draft: TripDraft) { keep(Entered { ..@entered, trip: Flat(draft) }) }
pub fn set_search(search: Text) { keep(Entered { ..@entered, search }) }

// For a link to Report. A trip that's being saved stays, in case that fails.
pub fn start_trip_afresh() {
  if not trip_draft.is_saving { set_trip(trip_draft.blank) }
}

// ## The map as last seen
// It's stored too, since the page may be reloaded on a screen that has no map.

var seen = stored<Network>("map")

pub live map = @seen

pub fn set_map(network: Network) {
  @seen = network
  store("map", network)
}

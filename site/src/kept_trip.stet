// The trip that's being entered, and the search of My trips. They aren't in the address, since the
// browser's history would show that to the next person.
import format { Flat }
import json { Json }
import ./trip_draft { TripDraft }

data Kept { trip: Flat<TripDraft> = Flat(trip_draft.blank), search: Text = "" }

Kept is Json

// This area is the account's own in this tab. It lasts through a reload, and a sign-out erases it.
var kept = json.try_decode<Kept>(Storage.get(:session, "trip") else "") else Kept {}

fn keep(next: Kept) {
  @kept = next
  _ = Storage.set(:session, "trip", json.encode(next))  // If it's full, only a reload loses them.
}

pub live trip = @kept.trip.value
pub live search = @kept.search

pub fn set_trip(draft: TripDraft) { keep(Kept { ..@kept, trip: Flat(draft) }) }
pub fn set_search(search: Text) { keep(Kept { ..@kept, search }) }

// For a link to Report. A trip that's being saved stays, in case that fails.
pub fn start_afresh() {
  if not trip_draft.is_saving { set_trip(trip_draft.blank) }
}

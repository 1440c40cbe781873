// The trip that's being entered, and the search of My trips. They aren't in the address, since the
// browser's history would show that to the next person.
import json { Json }
import ../../share/hill { LandmarkId }
import ../../src/trips

data Kept { via: List<LandmarkId> = [], minutes: Text = "", search: Text = "" }

Kept is Json

// This area is the account's own in this tab. It lasts through a reload, and a sign-out erases it.
var kept = json.try_decode<Kept>(Storage.get(:session, "trip") else "") else Kept {}

fn keep(next: Kept) {
  @kept = next
  _ = Storage.set(:session, "trip", json.encode(next))  // If it's full, only a reload loses them.
}

pub live via = @kept.via
pub live minutes = @kept.minutes
pub live search = @kept.search

// Begins another trip, with no minutes.
pub fn begin(via: List<LandmarkId>) { keep(Kept { via, search: @search }) }

// For a link to Report. A trip that's being saved stays, in case that fails.
pub fn start_afresh() {
  if Server.trips.report.pending.is_empty() { begin([]) }
}

pub fn set_via(via: List<LandmarkId>) { keep(Kept { ..@kept, via }) }
pub fn set_minutes(minutes: Text) { keep(Kept { ..@kept, minutes }) }
pub fn set_search(search: Text) { keep(Kept { ..@kept, search }) }

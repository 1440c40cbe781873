// A half-entered trip. Report's is kept by kept_in_tab.stet, and a round's part's by
// kept_round.stet, which keeps it for longer.
import json { Json }
import ../../share/hill { LandmarkId }
import ../../src/trips

// `minutes` is whatever has been typed.
pub data TripDraft { trail: List<LandmarkId>, minutes: Text = "" }

pub TripDraft is Json { trail as "via" }

pub const blank = TripDraft { trail: [] }

// What's kept of a trip that may have been saved. Its minutes don't come back after a reload, ready
// to be saved twice.
pub fn TripDraft.maybe_saved(self) -> TripDraft { TripDraft { trail: @trail } }

// Whether a trip is on its way to the server, from either form.
pub live is_saving = not Server.trips.report.pending.is_empty()

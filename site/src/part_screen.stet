// Report, for one part of a round. Its landmarks aren't in the address, where the phone's history
// would show them to the next person.
import format { Flat }
import page
import router
import widgets/toasts
import ../../share/hill { LandmarkId, Trail }
import ../../share/network { Network }
import ../../share/planning { Part }
import ../../src/trips
import ./kept_round { PartReport }
import ./last_map { MapShell, WithMap }
import ./report_screen { TripEntry }
import ./trip_draft { TripDraft }

// No part is offered while a save is waiting, since that may be this very part's.
pub view ReportButton(part: Part) {
  <button class="primary" disabled={trip_draft.is_saving} on.click={open(part)}>
    "Report this part"
  </button>
  if trip_draft.is_saving {
    <small class="muted">"You can't report it until your last trip has been saved."</small>
  }
}

fn open(part: Part) {
  kept_round.set_report(PartReport {
    id: page.uuid(),
    end: part.to,
    draft: Flat(TripDraft { trail: hill.trail_along(part.legs) }),
  })

  router.push("/report/part")
}

// Like Round, this awaits no query.
view PartScreen() at "/report/part" in MapShell {
  live recent_trails = Server.trips.recent_routes()

  if kept_round.report is some(report) {
    <WithMap>
      view screen(network) {
        // Each opening has its own id, so that the form starts afresh.
        <PartEntry
          key={report.id}
          network={network}
          recent_trails={@recent_trails else []}
          report={report}
        />
      }
    </WithMap>
  } else {
    <div class="empty">
      <h1>"There's no part to report"</h1>
      <a href="/round">"Go to your round"</a>
    </div>
  }
}

view PartEntry(network: Network, recent_trails: List<List<LandmarkId>>, report: PartReport) {
  fn return_to_round(saved: Trail) {
    // While the save was on its way, they may have gone back and begun a new round.
    if saved.last() == report.end and kept_round.report is not none { kept_round.tick(report.end) }
    kept_round.set_report(none)
    toasts.show("Trip saved.", kind: :success)
    router.return_to("/round")
  }

  <TripEntry
    network={network}
    recent_trails={recent_trails}
    draft={report.draft.value}
    on.change={kept_round.set_report(PartReport { ..report, draft: Flat(value) })}
    on.save={return_to_round(value)}
  >
    <p class="muted">
      "Leave out any time at the doors. If the trip ends at {kept_round.name_of(network, report.end)}, saving it ticks that off. "
      <button type="button" class="link" on.click={router.return_to("/round")}>
        "Back to the round"
      </button>
    </p>
  </TripEntry>
}

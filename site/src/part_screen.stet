// Report, for one part of a round. Its landmarks aren't in the address, where the phone's history
// would show them to the next person.
import page
import router
import widgets/toasts
import ../../share/hill { LandmarkId, Stops }
import ../../share/network { Network }
import ../../share/planning { Part }
import ../../src/map
import ../../src/trips
import ./kept_round { PartReport }
import ./layout { Shell }
import ./report_screen { TripEntry }

pub fn open(part: Part) {
  kept_round.set_report(PartReport {
    id: page.uuid(),
    end: part.to,
    via: hill.stops_along(part.legs),
  })

  router.push("/report/part")
}

view PartScreen() at "/report/part" in Shell {
  live network = await Server.map.show()
  live routes = await Server.trips.recent_routes()

  if kept_round.report is some(report) {
    // Each opening has its own id, or the page would put back minutes that were typed for the last.
    <PartEntry key={report.id} network={@network} routes={@routes} report={report}/>
  } else {
    <div class="empty">
      <h1>"There's no part to report"</h1>
      <a href="/round">"Go to your round"</a>
    </div>
  }
}

view PartEntry(network: Network, routes: List<List<LandmarkId>>, report: PartReport) {
  fn return_to_round(saved: Stops) {
    if saved.last() == report.end { kept_round.tick(report.end) }
    kept_round.set_report(none)
    toasts.show("Trip saved.", kind: :success)
    router.return_to("/round")
  }

  <TripEntry
    network={network}
    routes={routes}
    via={report.via}
    on.change={kept_round.set_report(PartReport { ..report, via: value })}
    minutes={report.minutes}
    on.type={kept_round.set_report(PartReport { ..report, minutes: value })}
    on.save={return_to_round(value)}
  >
    <p class="muted">
      "Leave out any time at the doors. If the trip ends at {kept_round.name_of(network, report.end)}, saving it ticks that off. "
      <button type="button" class="link" on.click={router.return_to("/round")}>
        "Back to the round"
      </button>
    </p>
  </TripEntry>
}

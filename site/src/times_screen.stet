// Every leg in a table. It's about places, and has nothing about who walked them.
import fields
import extra/data_table { DataTable }
import ../../share/hill { HalfMinutes, LandmarkId }
import ../../share/network { Network, Stretch }
import ../../src/map
import ./last_map { MapShell }
import ./wording

data LegRow {
  from_id: LandmarkId,
  to_id: LandmarkId,
  leg: Text,
  path: Text,
  kind: Text,
  direction: Text,
  status: Text,
  time: HalfMinutes?,
  differences: Int,
}

LegRow is fields.Fields

fn LegRow.new(stretch: Stretch) -> LegRow {
  LegRow {
    from_id: stretch.from.id,
    to_id: stretch.to.id,
    leg: wording.leg(stretch),
    path: stretch.path.details.name,
    kind: stretch.path.details.kind.label,
    direction: stretch.slope.label,
    status: status(stretch.path.is_closed, stretch.timing.time is not none),
    time: stretch.timing.time,
    differences: stretch.timing.differences,
  }
}

table status(is_closed: Bool, has_time: Bool) -> Str {
  true  | _     => "Closed"
  false | true  => "Timed"
  false | false => "Needs trips"
}

view TimesScreen() at "/times" in MapShell {
  live network = await Server.map.show()
  live rows = @network.all_stretches().map(stretch => LegRow(stretch))
  live columns = [
    data_table.column("leg", "Leg"),
    data_table.column("time", "Time", cell_class: "card-top", searchable: false),
    data_table.column("differences", "Differences", searchable: false),
    data_table.column("direction", "Direction", filter: true),
    data_table.column("kind", "Kind", filter: true, cell_class: "wide-only"),
    data_table.column("path", "Path"),
    data_table.column("status", "Status", filter: true),
  ]
  live table =
    data_table.table(@rows, row => "{row.from_id} {row.to_id}", @columns, default_sort: "leg")

  <title>"Times"</title>
  <header>
    <hgroup>
      <h1>"Times"</h1>
      <p>
        "Each is the median of the positive differences between trips with the leg and without it."
      </p>
    </hgroup>
  </header>
  <Totals network={@network}/>
  <DataTable table={@table} label="Legs" empty="There are no paths on the map yet.">
    view cell(row, field) {
      match field {
        "leg" => <a class="row-link" href="/paths/{row.from_id}/{row.to_id}">{row.leg}</a>
        "time" => <b class.untimed={row.time is none}>{wording.minutes(row.time)}</b>
        else => "{@table.cell_text(row, field)}"
      }
    }
  </DataTable>
}

view Totals(network: Network) {
  <dl class="stats">
    <div><dt>"Landmarks"</dt><dd>"{network.landmarks.size}"</dd></div>
    <div><dt>"Paths"</dt><dd>"{network.paths.size}"</dd></div>
    <div>
      <dt>"Legs with a time"</dt><dd>"{network.timed_legs()} of {2 * network.paths.size}"</dd>
    </div>
    <div><dt>"Closed paths"</dt><dd>"{network.paths.count(path => path.is_closed)}"</dd></div>
  </dl>
}

// A courier's own trips, which they can correct or delete.
import calls
import editing { Draft }
import icons { Icon }
import locale
import extra/data_table { Query }
import widgets/dialog
import widgets/menus
import ../../share/arrows
import ../../share/hill { longest_search }
import ../../src/trips { ListedTrip }
import ./layout { Field, Shell }
import ./privacy_note { PrivacyNote }
import ./report_screen { report_link }

view TripsScreen(
  edit search: Text = "",
  edit filter: Text = "",
  edit sort: Text = "",
  edit page: Int = 1,
  edit page_size: Int = 25,
) at "/trips" in Shell {
  live query = Query {
    search: @search,
    filter: @filter,
    sort: @sort,
    page: @page,
    page_size: @page_size,
  }

  live found = await Server.trips.mine(Query {
    search: @search,
    sort: @sort,
    page: @page,
    page_size: @page_size,
  })

  live columns = [
    data_table.column("stop_names", "Trip", sortable: false, cell_class: "wrap"),
    data_table.column("trip.minutes", "Minutes", sortable: false),
    data_table.column("helps_to_time", "Helps to time", sortable: false, cell_class: "wrap"),
    data_table.column("reported_at", "Reported"),
    data_table.actions_column("Actions"),
  ]
  live table = data_table.table(
    @found.rows,
    row => row.trip.id,
    @columns,
    @query,
    default_sort: "-reported_at",
    server_total: @found.total,
    on.query: (@search, @filter, @sort, @page, @page_size) = value.parts(),
  )
  var correcting: Text? = none  // a trip's id

  <title>"My trips"</title>
  <header>
    <h1>"My trips"</h1>
    <a class="button primary" href="/report">"Report a trip"</a>
  </header>
  <PrivacyNote/>
  <data_table.Search table={@table} maxlength={longest_search}/>
  <data_table.Table table={@table} label="My trips" empty="You haven't reported a trip yet.">
    view cell(row, field) {
      match field {
        "stop_names" => "{trail(row)}"
        "helps_to_time" => <Lessons legs={row.helps_to_time}/>
        "reported_at" => "{locale.date_time(row.reported_at)}"
        "actions" => <TripMenu row={row} on.correct={@correcting = row.trip.id}/>
        else => "{@table.cell_text(row, field)}"
      }
    }
  </data_table.Table>
  <data_table.Footer table={@table}/>
  if @found.rows.first_where(row => row.trip.id == @correcting) is some(row) {
    <Correction row={row} on.close={@correcting = none}/>
  }
}

fn trail(row: ListedTrip) -> Text { arrows.between(row.stop_names) }

view Lessons(legs: List<Text>) {
  if legs.is_empty() { <span class="muted">"Waiting for a match"</span> }
  for i, leg in legs key i { <span class="badge success lesson">{leg}</span> }
}

view TripMenu(row: ListedTrip, on.correct) {
  live decision = calls.deciding_on(row.trip)

  fn delete() {
    detail = "{trail(row)}, in {row.trip.minutes} min. It will stop counting toward the times."
    if await dialog.confirm(
      "Delete this trip?",
      detail: detail,
      accept: "Delete",
      is_destructive: true,
    ) {
      await Server.trips.delete(@decision.seen)
    }
  }

  <menus.Menu class="ghost icon" aria-label="Change {trail(row)}, {row.trip.minutes} min">
    view label() { <Icon name={icons.ellipsis}/> }
    <menus.MenuLink href={report_link(row.trip.stops)}>"Report it again"</menus.MenuLink>
    <menus.MenuItem on.click={on.correct()}>"Correct the minutes"</menus.MenuItem>
    <menus.MenuItem on.click={await delete()}>"Delete the trip"</menus.MenuItem>
  </menus.Menu>
}

view Correction(row: ListedTrip, on.close) {
  var draft = Draft.of(row.trip.minutes)

  <dialog.Dialog aria-label="Correct a trip" on.close={on.close()}>
    <form
      edits={edit @draft}
      key={row.trip.id}
      on.submit={
        await Server.trips.correct(row.trip.id, form)
        on.close()
      }
    >
      <h2>"Correct a trip"</h2>
      <p>{trail(row)}</p>
      <Field
        label="Minutes for the whole trip"
        value={edit @draft}
        inputmode="numeric"
        required
        autofocus
      />
      <footer>
        <button type="button" on.click={on.close()}>"Cancel"</button>
        <button class="primary">"Save"</button>
      </footer>
    </form>
  </dialog.Dialog>
}

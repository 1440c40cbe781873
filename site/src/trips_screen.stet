// A courier's own trips, which they can correct or delete.
import calls
import editing { Draft }
import icons { Icon }
import locale
import extra/data_table { Query }
import widgets/dialog
import widgets/menus
import ../../share/arrows
import ../../share/hill { longest_search }
import ../../src/trips { ListedTrip }
import ./kept_in_tab
import ./layout { Field, Shell }
import ./privacy_note { PrivacyNote }
import ./report_screen

view TripsScreen(
  edit filter: Text = "",
  edit sort: Text = "",
  edit page: Int = 1,
  edit page_size: Int = 25,
) at "/trips" in Shell {
  live query = Query {
    search: kept_in_tab.search,
    filter: @filter,
    sort: @sort,
    page: @page,
    page_size: @page_size,
  }

  // An awaited query can take only what's in the address, and the search mustn't be there.
  live latest = Server.trips.mine(Query { ..@query, filter: "" })
  live found = calls.keep_previous(@latest)

  live columns = [
    data_table.column("trail_names", "Trip", sortable: false, cell_class: "wrap"),
    data_table.column("trip.minutes", "Minutes", sortable: false),
    data_table.column("helps_to_time", "Helps to time", sortable: false, cell_class: "wrap"),
    data_table.column("reported_at", "Reported"),
    data_table.actions_column("Actions"),
  ]
  live table = data_table.table(
    @found.value?.rows,
    row => row.trip.id,
    @columns,
    @query,
    default_sort: "-reported_at",
    server_total: @found.value?.total else 0,
    on.query: show(value),
  )
  var correcting: Text? = none  // a trip's id

  fn show(next: Query) {
    kept_in_tab.set_search(next.search)
    (@filter, @sort, @page, @page_size) = (next.filter, next.sort, next.page, next.page_size)
  }

  <title>"My trips"</title>
  <header>
    <h1>"My trips"</h1>
    <a class="button primary" href="/report" on.click={kept_in_tab.start_trip_afresh()}>
      "Report a trip"
    </a>
  </header>
  <PrivacyNote/>
  if @latest.failure is some(error) { <p class="alert danger" role="alert">{error.message}</p> }
  <data_table.Search table={@table} maxlength={longest_search}/>
  <data_table.Table table={@table} label="My trips" empty="You haven't reported a trip yet.">
    view cell(row, field) {
      match field {
        "trail_names" => "{with_arrows(row)}"
        "helps_to_time" => <Lessons legs={row.helps_to_time}/>
        "reported_at" => "{locale.date_time(row.reported_at)}"
        "actions" => <TripMenu row={row} on.correct={@correcting = row.trip.id}/>
        else => "{@table.cell_text(row, field)}"
      }
    }
  </data_table.Table>
  <data_table.Footer table={@table}/>
  if @found.value?.rows.first_where(row => row.trip.id == @correcting) is some(row) {
    <Correction row={row} on.close={@correcting = none}/>
  }
}

fn with_arrows(row: ListedTrip) -> Text { arrows.between(row.trail_names) }

view Lessons(legs: List<Text>) {
  if legs.is_empty() { <span class="muted">"Waiting for a match"</span> }
  for i, leg in legs key i { <span class="badge success lesson">{leg}</span> }
}

view TripMenu(row: ListedTrip, on.correct) {
  live decision = calls.deciding_on(row.trip)

  fn delete() {
    detail =
      "{with_arrows(row)}, in {row.trip.minutes} min. It will stop counting toward the times."
    if await dialog.confirm(
      "Delete this trip?",
      detail: detail,
      accept: "Delete",
      is_destructive: true,
    ) {
      await Server.trips.delete(@decision.seen)
    }
  }

  <menus.Menu class="ghost icon" aria-label="Change {with_arrows(row)}, {row.trip.minutes} min">
    view label() { <Icon name={icons.ellipsis}/> }
    <menus.MenuItem on.click={report_screen.open(row.trip.trail)}>"Report it again"</menus.MenuItem>
    <menus.MenuItem on.click={on.correct()}>"Correct the minutes"</menus.MenuItem>
    <menus.MenuItem on.click={await delete()}>"Delete the trip"</menus.MenuItem>
  </menus.Menu>
}

view Correction(row: ListedTrip, on.close) {
  var draft = Draft.of(row.trip.minutes)

  <dialog.Dialog aria-label="Correct a trip" on.close={on.close()}>
    <form
      edits={edit @draft}
      key={row.trip.id}
      on.submit={
        await Server.trips.correct(row.trip.id, form)
        on.close()
      }
    >
      <h2>"Correct a trip"</h2>
      <p>{with_arrows(row)}</p>
      <Field
        label="Minutes for the whole trip"
        value={edit @draft}
        inputmode="numeric"
        required
        autofocus
      />
      <footer>
        <button type="button" on.click={on.close()}>"Cancel"</button>
        <button class="primary">"Save"</button>
      </footer>
    </form>
  </dialog.Dialog>
}

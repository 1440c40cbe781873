// The first screen has the map, and finds the quickest known route between two landmarks.
import icons { Icon }
import ../../share/directions { Directions }
import ../../share/hill { LandmarkId, Leg }
import ../../share/network { Network }
import ../../src/account
import ../../src/map
import ./empty_map { EmptyMap }
import ./hill_map { HillMap }
import ./landmark_picker { LandmarkPicker }
import ./last_map { MapShell }
import ./report_screen
import ./route_details { KnownRoute, Legs, UntimedRoute }

view RouteScreen(
  edit from: LandmarkId? = none,
  edit to: LandmarkId? = none,
  edit no_stairs: Bool = false,
) at "/" in MapShell {
  live network = await Server.map.show()
  live is_dispatcher = await Server.account.is_dispatcher()

  if @network.landmarks.is_empty() {
    <EmptyMap is_dispatcher={@is_dispatcher}/>
  } else {
    <RouteFinder network={@network} from={edit @from} to={edit @to} no_stairs={edit @no_stairs}/>
  }
}

view RouteFinder(
  network: Network,
  edit from: LandmarkId?,
  edit to: LandmarkId?,
  edit no_stairs: Bool,
) {
  // An old link may name a landmark that has since been removed.
  live chosen = [@from, @to].filter_map(id => network.landmark(try id)?.id)
  live found = directions_between(network, @chosen, @no_stairs)
  live needs_stairs =
    @no_stairs and @chosen is [start, end] and directions.needs_stairs(network, start, end)
  live legs = legs_to_draw(@found)

  fn pick_on_map(id: LandmarkId) {
    if @chosen.size == 1 {
      if @from == @chosen[0] { @to = id } else { @from = id }
    } else {
      (@from, @to) = (id, none)
    }
  }

  <div class="beside-map">
    <div class="stack">
      <h1>"Find a route"</h1>
      <div class="route-ends">
        <LandmarkPicker
          label="From"
          landmarks={network.landmarks}
          chosen={@from}
          on.pick={@from = value}
        />
        <LandmarkPicker
          label="To"
          landmarks={network.landmarks}
          chosen={@to}
          on.pick={@to = value}
        />
        <button
          class="icon"
          aria-label="The way back"
          title="The way back"
          on.click={(@from, @to) = (@to, @from)}
        >
          <Icon name={icons.arrow_left_right}/>
        </button>
      </div>
      <label>
        <input type="checkbox" data-never-store="" checked={edit @no_stairs}/>"No stairs"
      </label>
      <div class="stack" role="status">
        match @found {
          some(:known(way)) => <KnownRoute network={network} way={way}/>
          some(:untimed(legs, _)) => <UntimedRoute network={network} legs={legs}/>
          some(:cut_off) if @needs_stairs => <p class="alert warning">
            "{network.name_of(@chosen[1])} can't be reached without stairs."
          </p>
          some(:cut_off) => <p class="alert warning">"No open paths lead there."</p>
          none => <p class="muted">"Choose two different landmarks, here or on the map."</p>
        }
      </div>
    </div>
    <HillMap network={network} route={@legs} marked={@chosen} on.pick={pick_on_map(value)}/>
    <div class="stack">
      <div class="route-legs" role="status">
        if not @legs.is_empty() { <Legs stretches={network.stretches(@legs)}/> }
      </div>
      if not @legs.is_empty() {
        <button on.click={report_screen.open(hill.trail_along(@legs))}>"Report this trip"</button>
      }
      if @found is none { <Progress network={network}/> }
    </div>
  </div>
}

fn directions_between(network: Network, chosen: [LandmarkId], no_stairs: Bool) -> Directions? {
  [start, end] = chosen else return none
  if start == end { none } else { directions.between(network, start, end, no_stairs) }
}

fn legs_to_draw(found: Directions?) -> List<Leg> {
  match found {
    some(:known(way)) => way.legs()
    some(:untimed(legs, _)) => legs
    else => []
  }
}

view Progress(network: Network) {
  live timed = network.timed_legs()
  live total = 2 * network.paths.size

  if @total > 0 {
    <aside class="card stack">
      <h2>"{@timed} of {@total} legs have a time"</h2>
      <progress aria-label="Legs that have a time" value={@timed} max={@total}></progress>
      <p class="muted">
        "Each path is two legs, one each way. When one trip is another plus a single leg, the difference times that leg."
      </p>
      <div
        class="sum"
        role="img"
        aria-label="For example, 11 minutes from A by B to C, less 4 from A to B, leaves 7 from B to C."
      >
        <span>"A → B → C"</span><b>"11 min"</b>
        <span>"A → B"</span><b>"− 4 min"</b>
        <span>"B → C"</span><b>"7 min"</b>
      </div>
    </aside>
  }
}

// One alley or stairway, and the evidence for each of its two times.
import router
import ../../share/hill { LandmarkId }
import ../../share/network { Network, Stretch }
import ../../src/account
import ../../src/map
import ./hill_map { HillMap }
import ./last_map { MapShell }
import ./path_forms { PathEditor }
import ./wording

view PathScreen(one: LandmarkId, other: LandmarkId) at "/paths/{one}/{other}" in MapShell {
  live network = await Server.map.show()
  live is_dispatcher = await Server.account.is_dispatcher()

  if @network.both_ways(hill.ends(one, other)) is some((up, down)) {
    <title>{up.path.title()}</title>
    <div class="beside-map">
      <div class="stack">
        <hgroup>
          <h1>{up.path.title()}</h1>
          <p>"{up.path.details.kind.label} between {up.from.name} and {up.to.name}"</p>
        </hgroup>
        if up.path.is_closed {
          <p class="alert warning">"This path is closed, so routes avoid it."</p>
        }
        <LegCard stretch={up}/>
        <LegCard stretch={down}/>
      </div>
      <HillMap network={@network} marked={[one, other]} on.pick={router.push("/?from={value}")}/>
      if @is_dispatcher { <PathEditor path={up.path}/> }
    </div>
  } else {
    <div class="empty">
      <h1>"That path isn't on the map"</h1>
      <a href="/">"Go to the map"</a>
    </div>
  }
}

view LegCard(stretch: Stretch) {
  live timing = stretch.timing

  <section class="card leg-card">
    <h2>
      <span class="slope {stretch.slope.name}" aria-hidden="true">{stretch.slope.arrow}</span>
      "{stretch.slope.label} to {stretch.to.name}"
    </h2>
    <strong class.untimed={@timing.time is none}>{wording.minutes(@timing.time)}</strong>
    <p class="muted">
      match @timing.differences {
        0 => "It needs two trips that are the same, except that the slower one adds this leg at its start or end."
        1 => "From a single difference, so treat it as rough."
        else => "The median of {wording.evidence(@timing)}."
      }
    </p>
    if @timing.set_aside > 0 {
      <p class="muted">
        "Left out: {@timing.set_aside.with_noun("pair", "pairs")} where the longer trip wasn't slower."
      </p>
    }
  </section>
}

// Planning a round of several stops, and following it.
import widgets/dialog
import ../../share/network { Network }
import ../../share/round { Round, most_stops }
import ../../src/map
import ./empty_map { EmptyMap }
import ./hill_map { HillMap }
import ./kept_round
import ./layout { Shell }
import ./round_form { RoundForm, StartPicker }

view RoundScreen() at "/round" in Shell {
  live network = await Server.map.show()

  <title>"Your round"</title>
  if kept_round.current is some(round) {
    <CurrentRound network={@network} round={round}/>
  } else if @network.landmarks.is_empty() {
    <EmptyMap/>
  } else {
    <div class="beside-map">
      <div class="stack">
        <h1>"Plan a round"</h1>
        <StartPicker network={@network} start={none}/>
        <p class="muted">
          "Choose where you start, and then up to {most_stops} stops, here or on the map. The app finds the quickest order, and keeps the round on this device."
        </p>
      </div>
      <HillMap network={@network} on.pick={kept_round.choose(@network, :start, value)}/>
    </div>
  }
}

view CurrentRound(network: Network, round: Round) {
  var starts_open = round.done.is_empty()  // Once they're on the way, the plan matters more.

  fn start_afresh() {
    is_sure = round.stops.is_empty()
      or round.is_over()
      or await dialog.confirm(
        "Start a new round?",
        detail: "This one's stops and ticks will be cleared.",
        accept: "Clear it",
        is_destructive: true,
      )

    if is_sure { kept_round.clear() }
  }

  <div class="beside-map">
    <div class="stack">
      <div class="row">
        <h1>"Your round"</h1>
        <button class="ghost small end" on.click={await start_afresh()}>"New round"</button>
      </div>
      <details class="round-form" open={@starts_open}>
        <summary>"Start, stops and finish"</summary>
        <RoundForm network={network} round={round}/>
      </details>
    </div>
    <HillMap network={network} on.pick={kept_round.choose(network, :stop, value)}/>
  </div>
}

// Planning a round of several stops, and following it.
import widgets/dialog
import widgets/toasts
import ../../share/arrivals
import ../../share/hill { LandmarkId }
import ../../share/network { Network }
import ../../share/planning { Part }
import ../../share/round { Round, most_stops }
import ./empty_map { EmptyMap }
import ./hill_map { HillMap }
import ./kept_round
import ./last_map { MapShell, WithMap }
import ./map_labels { NumberedStop }
import ./round_clock { ClockFields }
import ./round_form { RoundForm, StartPicker }
import ./round_plan { NoPlan, PartCard, Ticks, Total, UnplannedCard }

// This awaits no query, since a link to it would then wait for the signal, or for a save.
view RoundScreen() at "/round" in MapShell {
  <title>"Your round"</title>
  <WithMap>
    view screen(network) { <RoundOrStart network={network}/> }
  </WithMap>
}

view RoundOrStart(network: Network) {
  if kept_round.current is some(round) {
    <CurrentRound network={network} round={round}/>
  } else if network.landmarks.is_empty() {
    <EmptyMap/>
  } else {
    <div class="beside-map">
      <div class="stack">
        <h1>"Plan a round"</h1>
        <StartPicker network={network} start={none}/>
        <p class="muted">
          "Choose where you start, and then up to {most_stops} stops, here or on the map. The app finds the quickest order, and keeps the round on this device."
        </p>
      </div>
      <HillMap network={network} on.pick={kept_round.choose(network, :start, value)}/>
    </div>
  }
}

view CurrentRound(network: Network, round: Round) {
  var starts_open = round.done.is_empty()  // Once they're on the way, the plan matters more.

  live outlook = if round.stops.is_empty() or round.is_over() {
    none
  } else {
    planning.plan(network, round)
  }

  live parts: List<Part> = if @outlook is some(:planned(plan)) { plan.parts } else { [] }

  fn start_afresh() {
    is_sure = round.stops.is_empty()
      or round.is_over()
      or await dialog.confirm(
        "Start a new round?",
        detail: "This one's stops and ticks will be cleared.",
        accept: "Clear it",
        is_destructive: true,
      )

    if is_sure { kept_round.clear() }
  }

  <div class="beside-map">
    <div class="stack">
      <div class="row">
        <h1>"Your round"</h1>
        <button class="ghost small end" on.click={await start_afresh()}>"New round"</button>
      </div>
      <details class="round-form" open={@starts_open}>
        <summary>"Start, stops and finish"</summary>
        <RoundForm network={network} round={round}/>
      </details>
      <ClockFields round={round}/>
      <div class="stack" role="status">
        match @outlook {
          some(:planned(plan)) => <Total round={round} plan={plan}/>
          some(:blocked(flags)) => <NoPlan network={network} round={round} flags={flags}/>
          none if round.is_over() => <p class="alert success">"The round is over."</p>
          none => <p class="muted">"Add up to {most_stops} stops, here or on the map."</p>
        }
      </div>
      if not round.done.is_empty() { <Ticks network={network} round={round}/> }

      // With the key, a double tap on Done can't tick off the part that takes this one's place.
      if @parts.first() is some(next) {
        arrival = arrivals.at_end_of(round, @parts, 0)
        <PartCard
          key={next.to}
          network={network}
          round={round}
          part={next}
          index={0}
          arrival={arrival}
        />
      }
    </div>
    <RoundMap network={network} round={round} parts={@parts}/>
    <div class="stack">
      for index, part in @parts if index > 0 key part.to {
        arrival = arrivals.at_end_of(round, @parts, index)
        <PartCard network={network} round={round} part={part} index={index} arrival={arrival}/>
      }
      if @outlook is some(:blocked(flags)) {
        for id in round.ends_left() {
          <UnplannedCard network={network} round={round} id={id} flags={flags}/>
        }
      }
    </div>
  </div>
}

view RoundMap(network: Network, round: Round, parts: List<Part>) {
  live next = parts.first()

  // On a phone the stops are out of sight, and a stray tap mustn't add one unnoticed.
  fn add_stop(id: LandmarkId) {
    kept_round.choose(network, :stop, id)
    if not round.has_stop(id) and kept_round.current?.has_stop(id) == true {
      toasts.show("{network.name_of(id)} is now a stop.")
    }
  }

  <HillMap
    network={network}
    route={@next?.legs else []}
    marked={if @next is some(part) { [part.from, part.to] } else { [round.here()] }}
    later={parts[min(1, parts.size)..].flat_map(part => part.legs)}
    stops={numbered(network, round, parts)}
    on.pick={add_stop(value)}
  />
}

fn numbered(network: Network, round: Round, parts: [Part]) -> List<NumberedStop> {
  var stops = List<NumberedStop>()
  for index, part in parts {
    number = round_plan.number_of(round, part, index) else continue
    landmark = network.landmark(part.to) else panic("a plan's stops are on the map")
    stops.push(NumberedStop { id: part.to, spot: landmark.spot, number })
  }

  stops
}

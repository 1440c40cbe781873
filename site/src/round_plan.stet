// What's left of a round: its total and its parts, or else what's in the way.
import icons { Icon }
import locale
import ../../share/clock { MinuteOfDay }
import ../../share/hill { LandmarkId }
import ../../share/network { Network }
import ../../share/planning { Flag, Obstacle, Part, Plan }
import ../../share/round { Round }
import ./kept_round
import ./part_screen { ReportButton }
import ./route_details { Legs }
import ./wording

pub view Total(round: Round, plan: Plan) {
  <div class="card route-total">
    <p class="muted">
      if round.done.is_empty() { "The whole round" } else { "What's left" }
    </p>
    if plan.effort.total() is some(total) {
      <strong>{wording.minutes(total)}</strong>
    } else {
      <strong class="untimed">"No total yet"</strong>
      <p>"There's no time for {plan.effort.untimed.with_noun("leg", "legs")} of it."</p>
    }
    <p class="muted">"Time at the doors counts in the clock times, and not in this total."</p>
  </div>
}

table trouble(obstacle: Obstacle, are_several: Bool) -> Str {
  :removed | false => "has been removed from the map"
  :removed | true  => "have been removed from the map"
  :cut_off | _     => "can't be reached by any open path"
  :stairs  | _     => "can't be reached without stairs"
}

pub view NoPlan(network: Network, round: Round, flags: List<Flag>) {
  live is_adrift =
    network.landmark(round.here()) is none and not flags.any(flag => flag.id == round.here())

  <div class="alert warning no-plan">
    <div>
      <b>"There's no plan."</b>
      if @is_adrift {
        <p>
          "It would begin at {kept_round.name_of(network, round.here())}, which {trouble(:removed, false)}."
        </p>
      }
      for obstacle in Obstacle.all {
        names = flags
          .filter(flag => flag.obstacle == obstacle)
          .map(flag => kept_round.name_of(network, flag.id))
        if not names.is_empty() {
          <p>"{locale.list(names)} {trouble(obstacle, names.size > 1)}."</p>
        }
      }
    </div>
  </div>
}

// `index` is the part's place among those that are left. The finish has no number.
pub fn number_of(round: Round, part: Part, index: Int) -> Int? {
  if round.has_stop(part.to) { round.done.size + index + 1 } else { none }
}

pub view PartCard(network: Network, round: Round, part: Part, index: Int, arrival: MinuteOfDay?) {
  <section class="card part" class.next={index == 0}>
    <header>
      if number_of(round, part, index) is some(number) {
        <span class="stop-number">"{number}"</span>
      } else {
        <span class="badge">"Finish"</span>
      }
      <h2>{network.name_of(part.to)}</h2>
      <b class.untimed={part.effort.total() is none}>{wording.minutes(part.effort.total())}</b>
    </header>
    if arrival is some(minute) {
      <p class="arrival">"Arrive about {wording.clock_time(minute)}"</p>
    } else if round.leave_at is not none {
      <p class="no-arrival muted">"No clock time, since a leg on the way has no time yet."</p>
    }
    <Legs stretches={network.stretches(part.legs)}/>
    <DoneButton network={network} round={round} id={part.to}>
      if index == 0 { <ReportButton part={part}/> }
    </DoneButton>
  </section>
}

// With no plan, the stops are listed as they were entered, and can still be ticked off.
pub view UnplannedCard(network: Network, round: Round, id: LandmarkId, flags: List<Flag>) {
  <section class="card part">
    <header>
      if not round.has_stop(id) { <span class="badge">"Finish"</span> }
      <h2>{kept_round.name_of(network, id)}</h2>
    </header>
    if flags.first_where(flag => flag.id == id) is some(flag) {
      <p class="danger flag">"It {trouble(flag.obstacle, false)}."</p>
    }
    <DoneButton network={network} round={round} id={id}/>
  </section>
}

view DoneButton(network: Network, round: Round, id: LandmarkId, children: view()) {
  <div class="row">
    <button
      aria-label="Done at {kept_round.name_of(network, id)}"
      disabled={not round.can_tick(id)}
      on.click={kept_round.tick(id)}
    >
      <Icon name={icons.check}/>"Done"
    </button>
    children()
    if round.stops.first_where(stop => stop.id == id)?.after is some(earlier) {
      <small class="muted">"After {kept_round.name_of(network, earlier)}"</small>
    }
  </div>
}

pub view Ticks(network: Network, round: Round) {
  live names = round.done.map(id => kept_round.name_of(network, id))

  <div class="ticks">
    <p>
      "Done: {locale.list(@names)}{if round.is_finish_done { ", and then the finish" } else { "" }}."
    </p>
    <button class="small" on.click={kept_round.change(it => it.undo())}>
      <Icon name={icons.undo_2}/>"Undo"
    </button>
  </div>
}

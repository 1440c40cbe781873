// A courier's round as they entered it, and what they've ticked off. planning.stet finds its order.
import json { Json }
import ./hill { LandmarkId }

pub const most_stops = 10

// `after` is the stop where this one's parcel is collected.
pub data Stop { key id: LandmarkId, after: LandmarkId? = none }

pub type Finish = at_start | at(LandmarkId) | at_last_stop

pub type Refusal = too_many | repeated | is_start | is_finish | is_stop | circle | not_left | over

pub type Round {
  pub readonly start: LandmarkId,
  pub readonly finish: Finish = :at_start,
  pub readonly stops: List<Stop> = [],       // as they were entered
  pub readonly done: List<LandmarkId> = [],  // as they were ticked off
  pub readonly is_finish_done: Bool = false,
  pub no_stairs: Bool = false,
}

pub Stop is Json
pub Finish is Json
pub Round is Json

pub fn Round.new(start: LandmarkId) -> Round { Round { start } }

pub fn Round.has_stop(self, id: LandmarkId) -> Bool { @stops.any(stop => stop.id == id) }

// The stops that aren't done, as they were entered.
pub fn Round.left(self) -> List<Stop> { @stops.filter(stop => not @done.has(stop.id)) }

// Where what's left begins.
pub fn Round.here(self) -> LandmarkId { @done.last() else @start }

// The landmark to go to after the last stop, unless there's none or it has been ticked off.
pub fn Round.finish_left(self) -> LandmarkId? {
  if @is_finish_done { return none }
  match @finish {
    :at_start => @start
    :at(id) => id
    :at_last_stop => none
  }
}

pub fn Round.ends_left(self) -> List<LandmarkId> { ends_of(@left(), @finish_left()) }

// Where the parts end, if these stops are made in this order.
pub fn ends_of(stops: [Stop], finish: LandmarkId?) -> List<LandmarkId> {
  var ends = stops.map(stop => stop.id)
  if finish is some(id) { ends.push(id) }
  ends
}

pub fn Round.is_over(self) -> Bool {
  not @stops.is_empty() and @left().is_empty() and @finish_left() is none
}

// ## Entering it

pub fn Round.set_start(edit self, id: LandmarkId) {
  if @is_finish_done { fail Refusal.over }
  if @has_stop(id) { fail Refusal.is_stop }
  @start = id
}

pub fn Round.set_finish(edit self, finish: Finish) {
  if @is_finish_done { fail Refusal.over }
  if finish is :at(id) and @has_stop(id) { fail Refusal.is_stop }
  @finish = finish
}

pub fn Round.add(edit self, id: LandmarkId) {
  if @is_finish_done { fail Refusal.over }
  if @has_stop(id) { fail Refusal.repeated }
  if id == @start { fail Refusal.is_start }
  if @finish == :at(id) { fail Refusal.is_finish }
  if @stops.size >= most_stops { fail Refusal.too_many }
  @stops.push(Stop { id })
}

pub fn Round.drop(edit self, id: LandmarkId) {
  if not @has_stop(id) or @done.has(id) { fail Refusal.not_left }
  @stops = @stops.filter(stop => stop.id != id).map(stop => {
    if stop.after == id { Stop { id: stop.id } } else { stop }
  })
}

pub fn Round.set_after(edit self, id: LandmarkId, after: LandmarkId?) {
  at = @stops.find_where(stop => stop.id == id) else fail Refusal.not_left
  if @done.has(id) { fail Refusal.not_left }
  if after is some(earlier) {
    if not @has_stop(earlier) { fail Refusal.not_left }
    if @leads_back_to(id, earlier) { fail Refusal.circle }
  }

  @stops[at].after = after
}

// Whether going back from a stop, by each "after" in turn, comes to `id`.
fn Round.leads_back_to(self, id: LandmarkId, from: LandmarkId) -> Bool {
  var at = from
  for _ in @stops {
    if at == id { return true }
    at = @stops.first_where(stop => stop.id == at)?.after else return false
  }

  false
}

// ## Walking it

// The finish can be ticked off once every stop has been.
pub fn Round.can_tick(self, id: LandmarkId) -> Bool {
  if @left().is_empty() { return not @stops.is_empty() and @finish_left() == id }
  @left().any(stop => stop.id == id and (stop.after is not some(earlier) or @done.has(earlier)))
}

// Does nothing unless it can be ticked off, as when another tab has done so first.
pub fn Round.tick(edit self, id: LandmarkId) {
  if not @can_tick(id) { return }
  if @has_stop(id) { @done.push(id) } else { @is_finish_done = true }
}

pub fn Round.undo(edit self) {
  if @is_finish_done { @is_finish_done = false } else { _ = @done.pop() }
}

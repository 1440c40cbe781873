// A courier's round as they entered it, and what they've ticked off. planning.stet finds its order.
import json { Json }
import ./clock { MinuteOfDay }
import ./hill { LandmarkId }

pub const most_stops = 10
pub const most_door_minutes = 30

// `after` is the stop where this one's parcel is collected.
pub data Stop { key id: LandmarkId, after: LandmarkId? = none }

pub type Finish = at_start | at(LandmarkId) | at_last_stop

pub type Refusal = too_many | repeated | is_start | is_finish | is_stop | circle | not_left | over

pub type DoorMinutes = Int where 0 <= it <= most_door_minutes

type Few<T> = List<T> where it.size <= most_stops

pub type Round {
  pub readonly start: LandmarkId,
  pub readonly finish: Finish = :at_start,
  pub readonly stops: Few<Stop> = [],       // as they were entered
  pub readonly done: Few<LandmarkId> = [],  // as they were ticked off
  pub readonly is_finish_done: Bool = false,
  pub no_stairs: Bool = false,
  pub readonly leave_at: MinuteOfDay? = none,  // when what's left begins
  pub readonly door_minutes: DoorMinutes = 0,

  // What `leave_at` was just before each stop's tick. Ticks from before there were clock times have
  // no entry, which reads as the empty time that they had.
  earlier_leave_ats: List<MinuteOfDay?> = [],
}
  // No stop is repeated, or is the start or the chosen finish.
  claim every i, stop in @stops {
    stop.id != @start and @finish != :at(stop.id) and every j in 0..i { @stops[j].id != stop.id }
  }
  // A stop only ever waits on another of the stops.
  claim every stop in @stops {
    if stop.after is some(earlier) {
      earlier != stop.id and any other in @stops { other.id == earlier }
    }
  }
  // A stop is ticked off only once, and only after the one that it waits on. The finish is last.
  claim every i, id in @done {
    (any stop in @stops { stop.id == id }) and every j in 0..i { @done[j] != id }
  }
  claim every i, id in @done {
    every stop in @stops {
      if stop.id == id and stop.after is some(earlier) {
        any j in 0..i { @done[j] == earlier }
      }
    }
  }
  claim if @is_finish_done {
    every stop in @stops { @done.has(stop.id) }
  }

pub Stop is Json
pub Finish is Json
pub Round is Json

pub fn Round.new(start: LandmarkId) -> Round { Round { start } }

pub fn Round.has_stop(self, id: LandmarkId) -> Bool { @stops.any(stop => stop.id == id) }

// The stops that aren't done, as they were entered.
pub fn Round.left(self) -> List<Stop> {
  // A plan and its claims both call this, so only these claims would notice a mistake in it.
  claim every stop: Stop {
    result.has(stop) == (@stops.has(stop) and not @done.has(stop.id))
  }

  claim every i, stop in result {
    every j in 0..i { result[j].id != stop.id }
  }

  @stops.filter(stop => not @done.has(stop.id))
}

// Where what's left begins.
pub fn Round.here(self) -> LandmarkId { @done.last() else @start }

// The landmark to go to after the last stop, unless there's none or it has been ticked off.
pub fn Round.finish_left(self) -> LandmarkId? {
  if @is_finish_done { return none }
  match @finish {
    :at_start => @start
    :at(id) => id
    :at_last_stop => none
  }
}

pub fn Round.ends_left(self) -> List<LandmarkId> { ends_of(@left(), @finish_left()) }

// Where the parts end, if these stops are made in this order.
pub fn ends_of(stops: [Stop], finish: LandmarkId?) -> List<LandmarkId> {
  claim result == ends_for(stops, finish)

  var ends = stops.map(stop => stop.id)
  if finish is some(id) { ends.push(id) }
  ends
}

pub spec fn ends_for(stops: [Stop], finish: LandmarkId?) -> [LandmarkId] {
  if finish is some(id) { stops.map(stop => stop.id) + [id] } else { stops.map(stop => stop.id) }
}

pub fn Round.is_over(self) -> Bool {
  not @stops.is_empty() and @left().is_empty() and @finish_left() is none
}

// ## Entering it

pub fn Round.set_start(edit self, id: LandmarkId) {
  if @is_finish_done { fail Refusal.over }
  if @has_stop(id) { fail Refusal.is_stop }
  @start = id
}

pub fn Round.set_finish(edit self, finish: Finish) {
  if @is_finish_done { fail Refusal.over }
  if finish is :at(id) and @has_stop(id) { fail Refusal.is_stop }
  @finish = finish
}

pub fn Round.add(edit self, id: LandmarkId) {
  spec is_new = id != (old @start)
    and (old @finish) != :at(id)
    and every stop in old @stops { stop.id != id }
  claim succeeds == (is_new and old @stops.size < 10 and not @is_finish_done)
  claim if succeeds { @stops == old @stops + [Stop { id }] } else { identical(self, old self) }

  if @is_finish_done { fail Refusal.over }
  if @has_stop(id) { fail Refusal.repeated }
  if id == @start { fail Refusal.is_start }
  if @finish == :at(id) { fail Refusal.is_finish }
  if @stops.size >= most_stops { fail Refusal.too_many }
  @stops.push(Stop { id })
}

pub fn Round.drop(edit self, id: LandmarkId) {
  if not @has_stop(id) or @done.has(id) { fail Refusal.not_left }
  @stops = @stops.filter(stop => stop.id != id).map(stop => {
    if stop.after == id { Stop { id: stop.id } } else { stop }
  })
}

pub fn Round.set_after(edit self, id: LandmarkId, after: LandmarkId?) {
  at = @stops.find_where(stop => stop.id == id) else fail Refusal.not_left
  if @done.has(id) { fail Refusal.not_left }
  if after is some(earlier) {
    if not @has_stop(earlier) { fail Refusal.not_left }
    if earlier == id or @leads_back_to(id, earlier) { fail Refusal.circle }
  }

  @stops[at].after = after
}

// Whether going back from a stop, by each "after" in turn, comes to `id`.
fn Round.leads_back_to(self, id: LandmarkId, from: LandmarkId) -> Bool {
  var at = from
  for _ in @stops {
    if at == id { return true }
    at = @stops.first_where(stop => stop.id == at)?.after else return false
  }

  false
}

pub fn Round.set_leave_at(edit self, minute: MinuteOfDay?) {
  claim succeeds == not @is_finish_done
  claim identical(self, if succeeds { Round { ..old self, leave_at: minute } } else { old self })

  if @is_finish_done { fail Refusal.over }
  @leave_at = minute
}

pub fn Round.set_door_minutes(edit self, minutes: DoorMinutes) {
  claim succeeds == not @is_finish_done
  claim identical(
    self,
    if succeeds { Round { ..old self, door_minutes: minutes } } else { old self },
  )

  if @is_finish_done { fail Refusal.over }
  @door_minutes = minutes
}

// ## Walking it

// The finish can be ticked off once every stop has been.
pub fn Round.can_tick(self, id: LandmarkId) -> Bool {
  if @left().is_empty() { return not @stops.is_empty() and @finish_left() == id }
  @left().any(stop => stop.id == id and (stop.after is not some(earlier) or @done.has(earlier)))
}

// Does nothing unless it can be ticked off, as when another tab has done so first.
pub fn Round.tick(edit self, id: LandmarkId, now: MinuteOfDay) {
  // Any stop that isn't waiting on another can be ticked off.
  claim every stop in old @stops {
    is_free = stop.after is not some(earlier) or (old @done).has(earlier)
    if stop.id == id and is_free and not (old @done).has(id) { @done == old @done + [id] }
  }

  // Only a stop's tick sets Leave at, and an empty one stays empty.
  claim @leave_at
    == if @done != old @done and old @leave_at is not none { some(now) } else { old @leave_at }
  claim @door_minutes == old @door_minutes

  if not @can_tick(id) { return }
  if @has_stop(id) {
    @done.push(id)
    @earlier_leave_ats.push(@leave_at)
    if @leave_at is not none { @leave_at = now }
  } else {
    @is_finish_done = true
  }
}

pub fn Round.undo(edit self) {
  if @is_finish_done {
    @is_finish_done = false
  } else if @done.pop() is not none {
    @leave_at = @earlier_leave_ats.pop() else none
  }
}

// Undo takes back the whole of a stop's tick, even if Leave at has been changed since.
pub proof fn undo_takes_back_a_tick(
  before: Round,
  id: LandmarkId,
  now: MinuteOfDay,
  entered: MinuteOfDay?,
) {
  require before.can_tick(id) and before.has_stop(id)
  claim if ticked_and_undone(before, id, now, entered) returns after { after == before }
}

// Only the proof calls this. A spec function couldn't take it that the tick returns.
fn ticked_and_undone(
  before: Round,
  id: LandmarkId,
  now: MinuteOfDay,
  entered: MinuteOfDay?,
) -> Round {
  var round = before
  round.tick(id, now)
  round.leave_at = entered
  round.undo()
  round
}

// Rounds for the tests in this folder.
import ./clock { MinuteOfDay }
import ./hill { LandmarkId }
import ./round { DoorMinutes, Round }

// Starts at landmark 0.
pub fn round_of(stops: [LandmarkId]) -> Round {
  var round = Round(0)
  for id in stops {
    round.add(id) catch _ { never }
  }

  round
}

pub type Place = Int where 0 <= it <= 6

// Anything that a courier can do to a round.
pub type Step =
  | start_at(Place)
  | finish_at(Place)
  | finish_at_start
  | finish_at_last_stop
  | add(Place)
  | drop(Place)
  | after(Place, Place)
  | free(Place)
  | leave_at(MinuteOfDay?)
  | door_minutes(DoorMinutes)
  | tick(Place, MinuteOfDay)
  | undo

pub fn take_step(edit round: Round, step: Step) {
  before = copy round
  match step {
    :start_at(id) => round.set_start(id)
    :finish_at(id) => round.set_finish(:at(id))
    :finish_at_start => round.set_finish(:at_start)
    :finish_at_last_stop => round.set_finish(:at_last_stop)
    :add(id) => round.add(id)
    :drop(id) => round.drop(id)
    :after(id, earlier) => round.set_after(id, earlier)
    :free(id) => round.set_after(id, none)
    :leave_at(minute) => round.set_leave_at(minute)
    :door_minutes(minutes) => round.set_door_minutes(minutes)
    :tick(id, now) => round.tick(id, now)
    :undo => round.undo()
  } catch _ {
    expect round == before
  }
}

// Gives the member whose id is in COURIER 150,000 different trips of 60 landmarks, in the store of
// a server that has been stopped. Reporting them one by one would take hours.
import random
import tasks
import server/private_rows { Private }
import server/rules
import server/saved_state
import ../../share/hill { LandmarkId, Trail, longest_trail }
import ../../src/state { database, State, Trip }

// This pairs with a trip in test/helpers/grid.py, so the map shows whether the last has gone.
const to_and_fro: Trail = List.filled_by(longest_trail, i => 1 + i % 2)

fn wander(db: State, seed: Int) -> Trail {
  var dice = random.new(seed), trail: List<LandmarkId> = [1]
  while trail.size < longest_trail {
    here = trail[trail.size - 1]
    ways = db.paths.all_with_key(it => it.landmark, here).keys()
    (one, other) = ways[dice.below(ways.size)]
    trail.push(if one == here { other } else { one })
  }

  trail
}

fn main() {
  courier = Env.get("COURIER") else panic("COURIER isn't set")
  var opened = database.open(state.store_options)
  operator = opened.operator()
  with saved_state.Store = edit opened {
    for batch in 0..150 {
      // Changes that are made together share a write to the disk.
      _ = tasks.map_index(1000, i => {
        database.change(rules.no_caller(), (db, tx) => {
          tx.act_for(operator, courier)
          trail = if i == 999 { to_and_fro } else { wander(db, 1000 * batch + i) }
          if db.missing_leg(trail) is not none { panic("it keeps to the paths") }
          trip = Trip { trail, minutes: 2 + batch, reported_at: tx.now }
          db.tally(trip, 1)
          id = tx.new_id()
          db.trips.insert((tx.user_id, id), Private(tx.user_id, trip))
        })
      })
    }
  }
}

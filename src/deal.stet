// All that's left to chance in a game: who starts where, the supper times, and the weather.
import random { Rng }
import ./game { Game, Secret }
import ./gutter { Gutter }

pub const first_supper_turn = 7

const spare_stops = 2
const starting_wall = 3
const spare_wall = 5
const starting_loose_mud = 3

pub table Weather | cups: Size | odds: F64 | phrase: Str {
  drizzle         | 1          | 3.0       | "Drizzle"
  shower          | 2          | 4.0       | "A shower"
  steady          | 3          | 3.0       | "Steady rain"
  cloudburst      | 6          | 1.0       | "A CLOUDBURST"
}

pub fn weather(edit rng: Rng) -> Weather {
  Weather.all[rng.weighted(Weather.all.map(kind => kind.odds)) else panic("the odds are positive")]
}

// The top stop always starts with an abandoned dam, so that every child has something uphill.
pub fn new_game(child_count: Size, edit rng: Rng) -> Game {
  require game.min_children <= child_count <= game.max_children
  claim result.child_count() == child_count

  stop_count = child_count + spare_stops
  homes = rng.sample(List.filled_by(stop_count - 1, i => Size(i + 1)), child_count)
  walls: List<Size> = List.filled_by(stop_count, stop => {
    if homes.has(stop) { starting_wall } else { spare_wall }
  })

  // Each child overhears about the next in a secret ring, so every supper is known to one other.
  var ring = List.filled_by(child_count, i => i)
  rng.shuffle(edit ring)
  var secrets = List<Secret>()
  for child in 0..child_count {
    place = ring.find(child) else panic("everyone is in the ring")
    overheard = ring[(place + 1) % child_count]
    secrets.push(Secret { supper_turn: supper_turn(edit rng), overheard })
  }

  Game.new(Gutter.new(walls, starting_loose_mud), homes, secrets)
}

// The odds of a shout rise from 1 in 4 to 1 in 2, and each child's is drawn by itself. There's no
// last turn, so nobody can work out their own time by waiting or by watching the others go.
fn supper_turn(edit rng: Rng) -> Int {
  var turn = first_supper_turn, odds = 4
  while rng.below(odds) != 0 {
    turn += 1
    odds = max(odds - 1, 2)
  }

  turn
}

// Sets up small games for other tests.
import ./game { Game, Secret }
import ./gutter { Gutter }
import ./knock { Knock }
import ./street { Luck }

// These are BAAAAAAAAA, CAAAAAAAAA and so on.
pub fn luck_of(seed: u64) -> Luck {
  Luck { seed, knocks: List.filled_by(game.max_children, child => Knock(child + 1)) }
}

// There's a child at each of `stops`, and each has overheard about the next one.
pub fn game_on(take gutter: Gutter, stops: [Size], supper_turns: [Int]) -> Game {
  secrets = List.filled_by(stops.size, i => {
    Secret { supper_turn: supper_turns[i], overheard: (i + 1) % stops.size }
  })

  Game.new(gutter, stops, secrets)
}

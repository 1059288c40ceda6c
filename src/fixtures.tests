// Sets up small games for other tests.
import ./game { Game, Secret }
import ./gutter { Gutter }
import ./knock { Knock }
import ./street { Luck }

// Its knocks are the same whatever the seed, so that a test can type them.
pub fn luck_of(seed: u64) -> Luck {
  Luck { seed, knocks: List.filled_by(game.max_children, child => Knock(child + 1)) }
}

// What every knock from `luck_of` ends in.
pub const knock_ending: Text = "AAAAAAAAA"

// The letters of the knock that `luck_of` has for that seat.
pub fn knock_of(child: Size) -> Text { "{Char(u8(66 + child))}{knock_ending}" }

// There's a child at each of `stops`, and each has overheard about the next one.
pub fn game_on(take gutter: Gutter, stops: [Size], supper_turns: [Int]) -> Game {
  secrets = List.filled_by(stops.size, i => {
    Secret { supper_turn: supper_turns[i], overheard: (i + 1) % stops.size }
  })

  Game.new(gutter, stops, secrets)
}

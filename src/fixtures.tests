// Sets up small games for other tests.
import ./game { Game, Secret }
import ./gutter { Gutter }
import ./knock { Knock }
import ./street { Luck }

// Its knocks are the same whatever the seed, so that a test can type them.
pub fn luck_of(seed: u64) -> Luck {
  Luck { seed, knocks: List.filled_by(game.max_children, child => Knock(child + 1)) }
}

// What every knock from `luck_of` ends in.
pub const knock_ending: Text = "AAAAAAAAA"

// The letters of the knock that `luck_of` has for that seat.
pub fn knock_of(child: Size) -> Text { "{Char(u8(66 + child))}{knock_ending}" }

// There's a child at each of `stops`, and `overheard` has whose supper each one knows. If that's
// left out, each has overheard about the next one.
pub fn game_on(
  take gutter: Gutter,
  stops: [Size],
  supper_turns: [Int],
  overheard: [Size] = [],
) -> Game {
  secrets = List.filled_by(stops.size, i => {
    about = if overheard.is_empty() { (i + 1) % stops.size } else { overheard[i] }
    Secret { supper_turn: supper_turns[i], overheard: about }
  })

  Game.new(gutter, stops, secrets)
}

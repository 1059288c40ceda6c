// The secret word with which a player takes their name and their seat back.
import sha256

pub const knock_size = 10
pub const possible_knocks = 26.pow(knock_size)

// The letters are private, so `reminder` is the only way to print them.
pub type Knock { letters: Text }

// `number` mustn't come from a game's own generator, or one knock would give away the others, and
// the supper times too.
pub fn Knock.new(number: Int) -> Knock {
  require 0 <= number < possible_knocks

  var letters = ""
  for place in 0..knock_size { letters.push('A' + u8(number / 26.pow(place) % 26)) }
  Knock { letters }
}

pub fn Knock.matches(self, typed: Str) -> Bool {
  claim result == (typed.upper_ascii() == @letters)

  sha256.constant_time_eq(@letters, typed.upper_ascii())
}

pub fn Knock.reminder(self, name: Str) -> Text {
  "Your knock is {@letters}. If you're cut off, connect again and type: {name} {@letters}"
}

expect Knock(0).letters == "AAAAAAAAAA"
expect Knock(1 + 2 * 26).letters == "BCAAAAAAAA"
expect Knock(possible_knocks - 1).letters == "ZZZZZZZZZZ"
expect Knock(1).matches(each("BAAAAAAAAA", "baaaaaaaaa", "bAaAaAaAaA"))
expect not Knock(1).matches(each("", "B", "BAAAAAAAA", "BAAAAAAAAB", "BAAAAAAAAAA"))

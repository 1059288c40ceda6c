// What stand-ins make of a whisper, and what they say.
import ./game { News }
import ./stand_in { Answer }

pub const rumor_form: Text = "NAME goes on turn NUMBER"

// The words that can come between the child and the turn.
const linking_words: List<Text> = [
  "go", "goes", "gets", "called", "in", "on", "at", "the", "end", "of", "turn",
]

// Reads a whisper such as "I heard Bob goes on turn 9." It has to be just that, with no guessing,
// since a time that's misheard is held against the speaker.
pub fn parse_rumor(message: Str, names: [Text], speaker: Size, listener: Size) -> News? {
  text = message.lower_ascii()
  sentence = text.strip_suffix(".") else text.trim_suffix("!")
  words = sentence.trim_prefix("i heard ").split(' ').list()
  [subject, .., number] = words else return none
  if not words[1..words.size - 1].all(word => linking_words.has(word)) { return none }

  child = match subject {
    "i" => speaker
    "you" => listener
    else => try names.find_where(name => name.lower_ascii() == subject)
  }

  News { child, turn: try number.bytes.parse_digits(10) }
}

pub fn reply(answer: Answer, names: [Text], asker: Size) -> Text {
  match answer {
    :trades(news) if news.child == asker => "Thanks. Well, YOU go in on turn {news.turn}. Honest."
    :trades(news) => "Thanks. Well, {names[news.child]} goes in on turn {news.turn}. Honest."
    :wants_news => "You first. Say just this, for a turn that hasn't passed: {rumor_form}."
    :spots_lie => "Liar! That's not what I heard. I'm not telling you anything."
    :sulks => "I don't talk to fibbers."
  }
}

pub const grudge: Text = "You fibbed to me. No swaps tomorrow."

// Each stand-in offers its news once, in one of the first few turns.
pub fn offer(child: Size, about: Str, turn: Int) -> Text? {
  if turn != 1 + child % 4 { return none }
  match turn {
    1 => "I heard when {about} has to go in. Whisper me what you heard, and I'll swap."
    2 => "I know something about {about}'s supper. Anyone want to trade whispers?"
    3 => "Poor {about} has no idea. I'll whisper it to anyone who whispers me theirs."
    else => "Last offer! {about}'s supper time, for one good whisper."
  }
}

const cast: List<Text> = ["Ann", "Bob", "Mo"]

expect parse_rumor("I heard Bob gets called on turn 8.", cast, 0, 2) == News { child: 1, turn: 8 }
expect parse_rumor("YOU go on 9!", cast, 0, 2) == News { child: 2, turn: 9 }
expect parse_rumor(each("I go at 7", "I heard I go at 7"), cast, 0, 2) == News { child: 0, turn: 7 }

expect parse_rumor(each("", "when does Bob go?", "8", "bob 99999999999999999999"), cast, 0, 2)
  is none

expect parse_rumor(
  each("I heard 8", "Zed 8", "Bob 8!.", "Bob 8.!", "Bob 8 .", "Bob 8.5"),
  cast,
  0,
  2,
) is none

expect parse_rumor(
  each("I heard Bob's called on turn 8.", "Bob told me YOU go on 9", "I go at 7, says Bob"),
  cast,
  0,
  2,
) is none

expect parse_rumor("Bob will go on turn 8", ["Will", "Bob", "Mo"], 0, 2) is none

// Ann whispers to Mo, among children whose names are also words.
const wordy_cast: List<Text> = ["Ann", "Will", "May", "Can", "Mark", "Hope", "Bob", "Mo"]

test "a time that's given in the form is heard, even if the child's name is also a word" {
  child = each(0..8)
  name = wordy_cast[child]
  subject = each(name, if name == "Ann" { "I" } else { name.lower_ascii() })
  (opening, verb) = (each("", "I heard "), each("goes", "gets called in"))
  expect parse_rumor("{opening}{subject} {verb} on turn 8.", wordy_cast, 0, 7)
    == News { child, turn: 8 }
}

test "a word that isn't in the form means that no time is heard, even if it's a child's name" {
  name = wordy_cast[each(0..8)]
  subject = each(name, if name == "Ann" { "I" } else { name.lower_ascii() })
  stray_openings: List<Text> = ["Mo, ", "You overheard: ", "Will told me that "]
  stray_verbs: List<Text> = ["will go", "may go", "can go", "WILL probably be called"]
  opening = each(stray_openings + ["", "I heard "])
  verb = each(stray_verbs + ["goes", "gets called in"])
  if stray_openings.has(opening) or stray_verbs.has(verb) {
    expect parse_rumor("{opening}{subject} {verb} on turn 8.", wordy_cast, 0, 7) is none
  }
}

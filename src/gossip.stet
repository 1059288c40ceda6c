// What stand-ins make of a whisper, and what they say.
import ./game { News }
import ./stand_in { Answer }

// Finds a supper time in free text: the first number, and the last child mentioned before it.
pub fn find_rumor(message: Str, names: [Text], speaker: Size, listener: Size) -> News? {
  var plain = ""
  for byte in message.bytes {
    if byte.is_letter() or byte.is_digit() or byte == ' ' {
      plain.push(byte.lower_ascii())
    } else {
      plain.add(" . ")
    }
  }

  var subject: Size? = none, previous: Size? = none
  for word in plain.words() {
    if word.to_int() is some(turn) { return News { child: try subject, turn } }
    mentioned: Size? = match word {
      "you" | "your" | "yours" => listener
      "i" | "my" => speaker
      // These are verbs in "Bob will go", and names in "Bob, Will goes".
      "will" | "may" | "can" if previous is not none => none
      else => names.find_where(name => name.lower_ascii() == word)
    }

    subject = mentioned else subject
    previous = mentioned
  }

  none
}

pub fn reply(answer: Answer, names: [Text], asker: Size) -> Text {
  match answer {
    :trades(news) if news.child == asker => "Thanks. Well, YOU go in on turn {news.turn}. Honest."
    :trades(news) => "Thanks. Well, {names[news.child]} goes in on turn {news.turn}. Honest."
    :wants_news => "You first. Say who has to go, and then the number of the turn."
    :spots_lie => "Liar! That's not what I heard. I'm not telling you anything."
    :sulks => "I don't talk to fibbers."
  }
}

pub const grudge: Text = "You fibbed to me. No swaps tomorrow."

// Each stand-in offers its news once, in one of the first few turns.
pub fn offer(child: Size, about: Str, turn: Int) -> Text? {
  if turn != 1 + child % 4 { return none }
  match turn {
    1 => "I heard when {about} has to go in. Whisper me what you heard, and I'll swap."
    2 => "I know something about {about}'s supper. Anyone want to trade whispers?"
    3 => "Poor {about} has no idea. I'll whisper it to anyone who whispers me theirs."
    else => "Last offer! {about}'s supper time, for one good whisper."
  }
}

const cast: List<Text> = ["Ann", "Bob", "Mo"]

expect find_rumor("I heard Bob's called on turn 8.", cast, 0, 2) == News { child: 1, turn: 8 }
expect find_rumor("Bob told me YOU go on 9", cast, 0, 2) == News { child: 2, turn: 9 }
expect find_rumor("I go at 7, says Bob", cast, 0, 2) == News { child: 0, turn: 7 }

expect find_rumor(each("", "when does Bob go?", "8", "bob 99999999999999999999"), cast, 0, 2)
  is none

expect find_rumor("Bob will go on turn 8", ["Will", "Bob", "Mo"], 0, 2)
  == News { child: 1, turn: 8 }

test "a whisper is about the child that it means, even among names that are also words" {
  names: List<Text> = ["Ann", "Will", "May", "Can", "Mark", "Hope", "Bob", "Mo"]
  (speaker, listener, child) = (0, 7, each(0..8))
  subject = each(names[child], if child == speaker { "I" } else { names[child].lower_ascii() })
  opening = each("", "Mo, ", "I heard ", "You overheard: ", "Will told me that ")
  verb = each("goes", "gets called in", "will go", "may go", "can go", "WILL probably be called")
  expect find_rumor("{opening}{subject} {verb} on turn 8.", names, speaker, listener)
    == News { child, turn: 8 }
}

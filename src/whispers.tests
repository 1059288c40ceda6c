// What a stand-in makes of a whisper: how it trades, and then which wordings it hears a time in.
import ./grudges { fibbed }
import ./harness { TestStreet, street_dealt, street_with }

test "a stand-in offers its news, and swaps it in private" {
  var street = street_with(["Ann", "Bob"])
  street.type_line("Ann", "start 5")
  mo = street.line_up()[4]
  expect street.sent_to("Ann").contains("{mo} says: I heard when")
  _ = street.sent_to("Bob")

  street.type_line("Ann", "whisper {mo} tell me")
  expect street.sent_to("Ann").contains("{mo} whispers: You first.")
  street.type_line("Ann", "whisper {mo} you go on 8")
  expect street.sent_to("Ann").contains("{mo} whispers: Thanks.")
  expect street.sent_to("Bob") == ""
}

test "each stand-in offers its news once, in a turn that depends on its place in the line-up" {
  var street = street_with(["Ann"])
  var text = street.reply_to("Ann", "start 5")
  for (child, opening) in [
    (4, "I heard when"),
    (1, "I know something about"),
    (2, "Poor"),
    (3, "Last offer!"),
  ] {
    expect text.count(" says: ") == 1
    expect text.contains("\n{street.line_up()[child]} says: {opening} ")
    street.type_line("Ann", "pack")
    text = street.finish_turn()
  }

  expect text.contains("=== TURN 5 ===") and not text.contains(" says: ")
}

test "most stand-ins trade the news that they really overheard" {
  var truthful = 0
  for seed in 0..90 {
    var street = street_dealt(:game, ["Ann", "Bob"], [8, 8, 8, 11], seed: u64(seed))
    reply = street.reply_to("Ann", "whisper mo bob goes on 8")
    expect reply.contains("Mo whispers: Thanks. Well, Pip goes in on turn")
    if reply.contains("turn 11.") { truthful += 1 }
  }

  expect 45 <= truthful <= 75
}

test "I can't check my supper time by whispering it back to the stand-in who told me" {
  var street = street_dealt(:game, ["Ann", "Bob"], [9, 8, 8, 11], seed: u64(each(0..10)))
  reply = street.reply_to("Ann", "whisper pip bob goes on 8")
  when = reply.cut_text("YOU go in").1 else panic("the last stand-in overheard about Ann")
  expect street.reply_to("Ann", "whisper pip I go in {when.cut('.').0}").contains("Thanks.")
}

test "a stand-in holds a lie against the liar alone" {
  var street = street_dealt(:game, ["Ann", "Bob"], [8, 8, 8, 11])
  expect street.reply_to("Ann", "whisper mo Pip goes on 9").contains("Liar!")
  expect street.reply_to("Ann", "whisper mo Pip goes on 11").contains("I don't talk to fibbers.")
  expect street.reply_to("Bob", "whisper mo Pip goes on 11").contains("Thanks.")
}

test "however often its player comes back, a stand-in keeps its story and its grudge" (seed: u64) {
  var street = street_dealt(:game, ["Ann", "Bob"], [8, 8, 11, 8], seed: seed), answers = Set<Text>()
  street.leave("Bob")
  for round in 0..8 {
    if round == 6 {
      expect street.reply_to("Ann", "w bob Mo goes on 20").contains("Liar!")
    }

    answer = street.reply_to("Ann", "w bob i go on 8")
    expect answer.contains(if round < 6 { "Thanks." } else { "I don't talk to fibbers." })
    answers.add(answer)
    for _ in 0..2 { street.knock_as("Bob") }
    street.leave("Bob")
  }

  expect answers.size == 2
}

const you_first: Text =
  "You first. Say just this, for a turn that hasn't passed: NAME goes on turn NUMBER."

// It's turn 1 on Monday. The friend goes on turn 9, and Mo overheard Ann's supper.
fn monday_with(friend: Text) -> TestStreet {
  street_dealt(:week, ["Ann", friend], [7, 9, 8, 10], overheard: [1, 3, 0, 2])
}

// Ann whispers to Mo. Returns what he whispers back.
fn TestStreet.tell_mo(edit self, message: Str) -> Text {
  reply = @reply_to("Ann", "w mo {message}")
  copy (reply.cut_text("Mo whispers: ").1 else panic("Mo didn't answer")).trim_end()
}

// Plays on to Tuesday. Returns true if Ann was told of Mo's grudge, which `who` then has to show.
fn TestStreet.has_grudge_by_tuesday(edit self) -> Bool {
  @finish_evening()
  is_told = @sent_to("Ann").contains("Mo {fibbed}")
  @step()
  expect @reply_to("Ann", "who").contains("isn't talking") == is_told
  is_told
}

test "a true whisper earns no grudge, whatever my friend is called" {
  friend = each("Will", "May", "My", "On", "Heard")
  var street = monday_with(friend)
  loose = street.tell_mo("I'm telling you {friend} goes on turn 9")
  exact = street.tell_mo("{friend} goes on turn 9")
  expect not street.has_grudge_by_tuesday()
  expect loose == you_first and exact.starts_with("Thanks.")
}

test "a remark with a name and a number in it isn't a supper time" {
  var street = monday_with("Bob")
  answer = street.tell_mo(
    each(
      "Bob doesn't go on turn 7",
      "Bob goes after turn 8",
      "Bob has 12 cups",
      "Bob goes in, I heard, on turn 9",
      "I have 1 tip: Bob goes on turn 9",
      "Bob goes on turn 8?",
      "Bob goes on 8 or 9",
    )
  )
  expect not street.has_grudge_by_tuesday()
  expect answer == you_first
}

test "a supper time can be short or long, and a false one still earns a grudge" {
  var street = monday_with("Bob")
  for message in [
    "bob 9",
    "I heard Bob goes on turn 9.",
    "BOB gets called in at the end of turn 9!",
  ] {
    expect street.tell_mo(message).starts_with("Thanks.")
  }

  is_fibbing = each(false, true)
  if is_fibbing { expect street.tell_mo("you go on 99").starts_with("Thanks.") }
  expect street.has_grudge_by_tuesday() == is_fibbing
}

const linking_words: List<Text> = [
  "go", "goes", "gets", "called", "in", "on", "at", "the", "end", "of", "turn",
]

type Subject = Int where 0 <= it < 6
type Links = List<u8> where it.size <= 8
type SupperTurn = Int where 7 <= it <= 12
type Ending = Int where 0 <= it < 3

// Any way of giving a supper time in the form, to Mo on `monday_with`.
data Wording {
  is_hearsay: Bool,
  subject: Subject,
  links: Links,
  turn: SupperTurn,
  ending: Ending,
  is_shouted: Bool,
}

fn Wording.words(self, friend: Text) -> List<Text> {
  subjects: List<Text> = ["Ann", "I", friend, "Mo", "you", "Pip"]
  var words: List<Text> = if @is_hearsay { ["I", "heard"] } else { [] }
  words.push(subjects[@subject])
  for link in @links { words.push(linking_words[Int(link) % linking_words.size]) }
  words.push("{@turn}{["", ".", "!"][@ending]}")
  words.map(word => if @is_shouted { word.upper_ascii() } else { word.lower_ascii() })
}

fn Wording.is_true(self) -> Bool { @turn == [7, 7, 9, 8, 8, 10][@subject] }

test "any time that's given in the form is heard, and earns a grudge just if it's false" (
  wording: Wording,
) {
  friend = each("Will", "My", "Heard", "On", "Turn")
  var street = monday_with(friend)
  expect street.tell_mo(wording.words(friend).join(" ")) != you_first
  expect street.has_grudge_by_tuesday() == not wording.is_true()
}

const stray_words: List<Text> = [
  "not", "never", "after", "or", "will", "has", "my", "your", "you", "Pip", "8", ".", "?", "é",
]

const stray_marks: List<Text> = [",", "?", ":", "'s", "-", "..", "+", "th", "\""]

// Each of these takes a whisper out of the form, wherever it's done.
type Slip = word_before(u8) | word_after(u8) | mark_before(u8) | mark_after(u8) | cut_short

test "a whisper that's one slip away from the form gets no trade, and earns no grudge" (
  wording: Wording,
  slip: Slip,
) {
  friend = each("Bob", "Will", "My")
  var street = monday_with(friend)
  right = wording.words(friend)
  for at in 0..right.size {
    var words = copy right
    match slip {
      :word_before(which) => words.insert(at, stray_words[Int(which) % stray_words.size])
      :word_after(which) => words.insert(at + 1, stray_words[Int(which) % stray_words.size])
      :mark_before(which) => words[at] = stray_marks[Int(which) % stray_marks.size] + words[at]
      :mark_after(which) => words[at] += stray_marks[Int(which) % stray_marks.size]
      :cut_short => words.truncate(max(at, 1))
    }

    expect street.tell_mo(words.join(" ")).starts_with("You first.")
  }

  expect not street.has_grudge_by_tuesday()
}

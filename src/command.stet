// Turns the lines that players type into names and commands.
import unicode
import ./evening { Span }
import ./game { max_children, min_children }

const max_name_size = 10

pub type Verb = pack | scoop | poke | move

pub type Command =
  | say(message: Text)
  | whisper(listener: Text, message: Text)
  | start(span: Span, child_count: Size)
  | choose(verb: Verb, target: Text?)
  | look
  | who
  | help
  | quit

// Why a line couldn't be obeyed, in words for the player who typed it.
pub data Refusal { reason: Text }

// Names are capitalized, so that "ann" and "ANN" are the same child.
pub fn parse_name(word: Str) -> Text? {
  if not (2 <= word.size <= max_name_size and word.bytes.all(byte => byte.is_letter())) {
    return none
  }

  name = word[..1].upper_ascii() + word[1..].lower_ascii()
  if name == "You" { none } else { name }  // The game calls the reader "you".
}

// The answer to "What's your name?"
pub data Greeting { name: Text, knock: Text? = none }

pub fn parse_greeting(line: Str) -> Greeting fails Refusal {
  words = line.words().list()
  if not (1 <= words.size <= 2) { fail not_a_name() }
  Greeting { name: parse_name(words[0]) else fail not_a_name(), knock: words.get(1) }
}

pub fn not_a_name() -> Refusal {
  Refusal { reason: "Pick a name of 2 to {max_name_size} letters, A to Z." }
}

// A control character counts as a space, since it could make speech look like the game's own lines.
fn counts_as_space(letter: Char) -> Bool { letter.is_space() or letter.is_unsafe_to_print() }

pub fn is_blank(line: [u8]) -> Bool {
  line.utf8() is some(text) and text.chars.all(letter => counts_as_space(letter))
}

// Returns none for a blank line. Speech needs a command too, or a mistyped whisper would be public.
// A command that changes anything has to be the whole line, or "quit poking me" would be obeyed.
pub fn parse(line: [u8]) -> Command? fails Refusal {
  text = line.utf8() else fail Refusal { reason: "That isn't UTF-8 text." }
  spaced = with_plain_spaces(text)
  first_word = try spaced.words().first()

  // `rest` keeps the space that it begins with, which counts toward a run of padding.
  rest = spaced.trim_start().trim_prefix(first_word)

  match first_word.lower_ascii() {
    "say" => parse_say(rest)
    "whisper" | "w" => parse_whisper(rest)
    "start" => :start(:game, parse_child_count(rest))
    "week" => :start(:week, parse_child_count(rest))
    "look" | "news" => :look
    "who" => :who
    "help" | "rules" | "?" => :help
    "quit" if rest.trim().is_empty() => :quit
    other => parse_choice(Verb.from_name(other) else fail not_a_command(), rest)
  }
}

fn with_plain_spaces(text: Str) -> Text {
  var spaced = ""
  for letter in text.chars {
    spaced.push_char(if counts_as_space(letter) { ' ' } else { letter })
  }

  spaced
}

fn parse_child_count(rest: Str) -> Size fails Refusal {
  match rest.words().list() {
    [] => min_children
    [word] if word.to_int() is some(count) and min_children <= count <= max_children => count
    [_] => fail Refusal { reason: "A game has {min_children} to {max_children} children." }
    else => fail not_a_command()
  }
}

// The words that can come before a choice's target, as in "poke a hole at Oak".
const filler: List<Text> = ["a", "at", "from", "hole", "in", "mud", "my", "the", "to", "your"]

// Other targets depend on the game, so choice.stet looks them up.
const pack_targets: List<Text> = ["wall", "dam", "mud", "mine"]

fn parse_choice(verb: Verb, rest: Str) -> Command fails Refusal {
  var words = rest.words().list()
  last_word = words.pop() else return :choose(verb, none)
  target = last_word.lower_ascii()
  is_aimed = verb is not :pack or pack_targets.has(target)
  if not (is_aimed and words.all(word => filler.has(word.lower_ascii()))) { fail not_a_command() }
  :choose(verb, target)
}

fn parse_say(rest: Str) -> Command fails Refusal {
  message = close_up(rest).words().list().join(" ")
  if message.is_empty() { fail Refusal { reason: "Say what? Try: say nice dam" } }
  :say(message)
}

fn parse_whisper(rest: Str) -> Command fails Refusal {
  talk = close_up(rest)
  words = talk.words().list()
  if words.size >= 2 and parse_name(words[0]) is some(listener) {
    return :whisper(listener, words[1..].join(" "))
  }

  fail Refusal { reason: "Whisper what, to whom? Try: whisper NAME hello" }
}

const blank_braille = '\u{2800}'

// Shorter runs are kept, since an emoji can have two invisible characters in a row.
const min_padding_size = 3

fn is_unseen(letter: Char) -> Bool {
  letter.is_space() or letter == blank_braille or unicode.is_default_ignorable(letter)
}

// Turns padding into one space, or it could wrap talk onto a line that passes for the game's own.
fn close_up(talk: Str) -> Text {
  var closed = "", rest = talk
  while not rest.is_empty() {
    (gap, after_gap) = unicode.split_prefix_where(rest, letter => is_unseen(letter))
    (word, after_word) = unicode.split_prefix_where(after_gap, letter => not is_unseen(letter))
    closed.add(if gap.char_count() >= min_padding_size { " " } else { gap })
    closed.add(word)
    rest = after_word
  }

  closed
}

fn not_a_command() -> Refusal {
  Refusal { reason: "That isn't a command. To talk, begin with say. Or try help." }
}

expect parse_name("aNN") == "Ann"
expect parse_name("a") is none
expect parse_name("Bartholomew") is none
expect parse_name("ann says") is none
expect parse_name("you") is none

expect parse_greeting(" ann ") == Greeting { name: "Ann" }
expect parse_greeting("BOB \t knock ") == Greeting { name: "Bob", knock: "knock" }
expect parse_greeting(each("", "4nn", "4nn knock", "bob knock knock")) fails Refusal { .. }

expect parse("  ") is none
expect parse("SAY nice   dam") == :say("nice dam")
expect parse("say a\rb\u{1b}[2J") == :say("a b [2J")
expect parse("w bob you go on 7") == :whisper("Bob", "you go on 7")
expect parse("whisper bob") fails Refusal { .. }
expect parse("whsiper bob a secret") fails Refusal { .. }
expect parse("Move to OAK") == :choose(:move, "oak")
expect parse("pack") == :choose(:pack, none)
expect parse("start") == :start(:game, 3)
expect parse("start 8") == :start(:game, 8)
expect parse(each("start 2", "start 9", "start now")) fails Refusal { .. }
expect parse("week") == :start(:week, 3)
expect parse("WEEK 6") == :start(:week, 6)

expect parse(each("week 2", "week 9", "week now")) fails Refusal {
  reason: "A game has 3 to 8 children.",
}

// An invisible character is still a word, outside talk.
expect parse("quit \t") == :quit
expect parse("{each("quit", "start", "pack")} \u{200b}") fails Refusal { .. }

expect parse([0xff]) fails Refusal { .. }

test "a line is blank just if it's neither a command nor refused" (text: Text) {
  line = each(text, " \t\u{a0}{text.first_bytes(1)}\r")
  gives_nothing = (parse(line) is none) catch _ { false }
  expect is_blank(line) == gives_nothing
}

expect not is_blank([' ', 0xff])

test "speech is always one printable line" (message: Text) {
  command = parse("say {message}") catch _ { return }
  expect command is some(:say(said)) and not said.chars.any(letter => letter.is_unsafe_to_print())
}

const chatter: List<Text> = ["over,", "not", "it", "me", "minutes", "bob", "up", "down", "5"]

type Remark = List<u8> where 2 <= it.size <= 6

test "talk that begins with a command's word never leaves, starts a game or makes a choice" (
  remark: Remark,
) {
  first = each(
    "quit",
    "start",
    "start 5",
    "week",
    "week 5",
    "pack",
    "scoop",
    "poke",
    "move",
    "look",
    "who",
    "help",
  )
  rest = remark.map(index => chatter[Int(index) % chatter.size]).join(" ")
  command = parse("{first} {rest}") catch _ { return }
  expect command is some(:look | :who | :help)
}

// A choice can still be typed in the words that the game uses for it.
expect parse(each("pack my wall", "pack your wall")) == :choose(:pack, "wall")
expect parse("scoop mud from Oak") == :choose(:scoop, "oak")
expect parse(each("poke a hole at oak", "poke a hole in oak")) == :choose(:poke, "oak")

// Where each range of Unicode's Default_Ignorable_Code_Point begins and ends, and blank Braille.
const unseen_ranges: List<(u32, u32)> = [
  (0xad, 0xad),
  (0x34f, 0x34f),
  (0x61c, 0x61c),
  (0x115f, 0x1160),
  (0x17b4, 0x17b5),
  (0x180b, 0x180f),
  (0x200b, 0x200f),
  (0x202a, 0x202e),
  (0x2060, 0x206f),
  (0x2800, 0x2800),
  (0x3164, 0x3164),
  (0xfe00, 0xfe0f),
  (0xfeff, 0xfeff),
  (0xffa0, 0xffa0),
  (0xfff0, 0xfff8),
  (0x1bca0, 0x1bca3),
  (0x1d173, 0x1d17a),
  (0xe0000, 0xe0fff),
]

test "three in a row become a space just if they're spaces or can't be seen" {
  for code in 0..=0x10ffff {
    letter = Char.of(u32(code)) else continue
    is_gap = letter.is_space()
      or letter.is_unsafe_to_print()
      or unseen_ranges.any(((first, last)) => first <= code <= last)
    typed = "a{letter}{letter}{letter}b"
    expect parse("say {typed}") == :say(if is_gap { "a b" } else { typed })
  }
}

// The flag of Wales is a black flag and six invisible tags.
expect parse("say \u{1f3f4}\u{e0067}\u{e0062}\u{e0077}\u{e006c}\u{e0073}\u{e007f}")
  == :say("\u{1f3f4}")

const padding: List<Text> = [" ", "\t", "\u{a0}", "\u{200b}", "\u{2800}", "\u{3164}", "\u{e0020}"]

type Padding = Int where 0 <= it < 7
type Gap = List<Padding> where it.size <= 5

// What a run of padding should look like to a listener.
fn as_shown(run: [Text]) -> Text {
  if run.size >= 3 { return " " }
  run.join("").replace("\t", " ").replace("\u{a0}", " ").replace("  ", " ")
}

test "however talk is padded, a run of three or more is one space, and a shorter one is kept" (
  gaps: [Gap; 3],
) {
  [before, between, after] = gaps.map(gap => gap.map(index => padding[index])) else {
    panic("there are three gaps")
  }

  typed = "{before.join("")}é{between.join("")}x{after.join("")}"

  // The space after the command or the listener's name is part of the first run.
  first = padding[..1] + before
  shown = "{as_shown(first)}é{as_shown(between)}x{as_shown(after)}"
  expect parse("say {typed}") == :say(shown.trim())
  expect parse("{each("w", "WHISPER")} bob {typed}") == :whisper("Bob", shown.trim())
}

expect parse_name("aNN") == "Ann"
expect parse_name("a") is none
expect parse_name("Bartholomew") is none
expect parse_name("ann says") is none
expect parse_name("you") is none

expect parse_greeting(" ann ") == Greeting { name: "Ann" }
expect parse_greeting("BOB \t knock ") == Greeting { name: "Bob", knock: "knock" }
expect parse_greeting(each("", "4nn", "4nn knock", "bob knock knock")) fails Refusal { .. }

expect parse("  ") is none
expect parse("SAY nice   dam") == :say("nice dam")
expect parse("say a\rb\u{1b}[2J") == :say("a b [2J")
expect parse("w bob you go on 7") == :whisper("Bob", "you go on 7")
expect parse("whisper bob") fails Refusal { .. }
expect parse("whsiper bob a secret") fails Refusal { .. }
expect parse("Move to OAK") == :choose(:move, "oak")
expect parse("start") == :start(3)
expect parse("start 8") == :start(8)
expect parse(each("start 2", "start 9", "start now")) fails Refusal { .. }
expect parse("week") == :week(3)
expect parse("WEEK 6") == :week(6)

expect parse(each("week 2", "week 9", "week now")) fails Refusal {
  reason: "A game has 3 to 8 children.",
}

expect parse([0xff]) fails Refusal { .. }

test "a line is blank just if it's neither a command nor refused" (text: Text) {
  line = each(text, " \t\u{a0}{text.first_bytes(1)}\r")
  gives_nothing = (parse(line) is none) catch _ { false }
  expect is_blank(line) == gives_nothing
}

expect not is_blank([' ', 0xff])

test "speech is always one printable line" (message: Text) {
  command = parse("say {message}") catch _ { return }
  expect command is some(:say(said)) and not said.chars.any(letter => letter.is_unsafe_to_print())
}

const chatter: List<Text> = ["over,", "not", "it", "me", "minutes", "bob", "up", "down", "5"]

type Remark = List<u8> where 2 <= it.size <= 6

test "talk that begins with a command's word never leaves, starts a game or makes a choice" (
  remark: Remark,
) {
  first = each(
    "quit",
    "start",
    "start 5",
    "week",
    "week 5",
    "pack",
    "scoop",
    "poke",
    "move",
    "look",
    "who",
    "help",
  )
  rest = remark.map(index => chatter[Int(index) % chatter.size]).join(" ")
  command = parse("{first} {rest}") catch _ { return }
  expect command is some(:look | :who | :help)
}

// A choice can still be typed in the words that the game uses for it.
expect parse(each("pack my wall", "pack your wall")) == :choose(:pack, "wall")
expect parse("scoop mud from Oak") == :choose(:scoop, "oak")
expect parse(each("poke a hole at oak", "poke a hole in oak")) == :choose(:poke, "oak")

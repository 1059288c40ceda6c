expect parse_name("aNN") == "Ann"
expect parse_name("a") is none
expect parse_name("Bartholomew") is none
expect parse_name("ann says") is none
expect parse_name("you") is none

expect parse("  ") is none
expect parse("SAY nice   dam") == :say("nice dam")
expect parse("say a\rb\u{1b}[2J") == :say("a b [2J")
expect parse("w bob you go on 7") == :whisper("Bob", "you go on 7")
expect parse("whisper bob") fails Refusal { .. }
expect parse("whsiper bob a secret") fails Refusal { .. }
expect parse("Move to OAK") == :choose(:move, "oak")
expect parse("start") == :start(3)
expect parse("start 8") == :start(8)
expect parse(each("start 2", "start 9", "start now")) fails Refusal { .. }
expect parse([0xff]) fails Refusal { .. }

test "speech is always one printable line" (message: Text) {
  command = parse("say {message}") catch _ { return }
  expect command is some(:say(said)) and not said.chars.any(letter => letter.is_unsafe_to_print())
}

// What a choice can be aimed at, who can make one, and which one is played.
import ./fixtures { game_on }
import ./gutter { Gutter }
import ./harness { TestStreet, street_dealt, street_with }

// Ann is at Hydrant, Bob at Bakery and Cy at Oak, which is the last stop.
fn aim(child: Size, verb: Verb, target: Str?) -> Action {
  dealt = game_on(Gutter.new([3, 3, 3, 3], 1), [0, 1, 3], [9, 9, 9])
  action_for(dealt, ["Ann", "Bob", "Cy"], child, verb, target)
}

expect aim(1, :poke, each("up", "hydrant", "ann")) == :poke(0)
expect aim(1, :poke, "mine") == :poke(1)
expect aim(1, :scoop, "down") == :scoop(2)
expect aim(0, :move, "cy") == :move(3)

expect aim(0, :poke, each("up", "cy", "")) fails Refusal { .. }
expect aim(0, each(:scoop, :poke, :move), none) fails Refusal { .. }
expect aim(2, :scoop, each("down", "mine")) fails Refusal { .. }
expect aim(0, :move, each("hydrant", "laundry", "nowhere")) fails Refusal { .. }

test "a watcher can't choose, or pump a stand-in" {
  var street = street_with(["Ann"])
  street.type_line("Ann", "start")
  street.admit("Zed")
  expect not street.sent_to("Zed").contains("overheard")
  mo = street.line_up()[1]
  expect street.type_line("Zed", each("pack", "start", "w {mo} you go on 8")) fails Refusal { .. }
}

test "a choice is played even if its player then disconnects" {
  var street = street_with(["Ann", "Bob", "Cy"])
  street.type_line("Ann", "start")
  street.type_line("Bob", "poke mine")
  street.leave("Bob")
  expect street.finish_turn().contains("Bob pokes a hole at home")
}

test "a child who's indoors can't choose or be aimed at, and can still talk" {
  var street = street_dealt(:game, ["Ann", "Bob"], [1, 9, 9])
  _ = street.finish_turn()
  expect street.reply_to("Ann", "pack") == "! You're indoors. Eat up."
  expect street.reply_to("Bob", "move ann") == "! Where? Say up, down, or a stop such as Hydrant."
  street.type_line("Ann", "say hi")
  expect street.sent_to("Bob") == "Ann says: hi\n"
}

// Starts a game of three, in which Ann is dealt that stop.
fn street_with_ann_at(stop: Size, players: [Text]) -> TestStreet {
  for seed in 0..100 {
    var street = street_with(players)
    street.type_line("Ann", "start", u64(seed))
    if street.evening().game.stop_of(0) == stop { return street }
  }

  panic("Ann is never dealt that stop")
}

test "a target that won't do is explained, and my earlier choice stands" {
  var street = street_with_ann_at(4, ["Ann", "Bob"])
  expect street.reply_to("Ann", "poke mine") == "You'll poke a hole at Laundry.\n"
  for (line, reason) in [
    ("scoop down", "There's only the drain below you."),
    ("scoop mine", "You can only scoop next door: scoop up, or scoop down."),
    ("poke hydrant", "You can't reach that far: poke up, poke down, or poke mine."),
    ("move laundry", "You're there already."),
    ("move chapel", "Where? Say up, down, or a stop such as Hydrant."),
    ("scoop", "Where? Say up, down, or a stop such as Hydrant."),
  ] {
    expect street.reply_to("Ann", line) == "! {reason}"
  }

  street.type_line("Bob", "pack")
  expect street.finish_turn().contains("Ann pokes a hole at home, to ease the strain.")
}

// What Ann can type at Bakery, how it's confirmed, and how it's told once it has been played.
table Choice | line: Str      | confirmation: Str        | telling: Str {
  pack       | "pack"         | "pack your wall"         | "Ann packs 3 mud"
  scoop      | "scoop up"     | "scoop mud from Hydrant" | "Ann scoops 3 mud from Hydrant"
  poke       | "poke up"      | "poke a hole at Hydrant" | "Ann pokes a hole in the abandoned dam"
  move       | "move hydrant" | "move to Hydrant"        | "Ann runs to Hydrant"
}

test "the last choice that was confirmed is played, once" {
  (first, last) = (each(Choice.all), each(Choice.all))
  var street = street_with_ann_at(1, ["Ann", "Bob", "Cy"])
  street.type_line("Ann", first.line)
  expect street.reply_to("Ann", last.line).starts_with("You'll {last.confirmation}")
  expect street.type_line("Ann", "scoop mine") fails Refusal { .. }

  story = street.finish_turn()
  for kind in Choice.all { expect story.contains(kind.telling) == (kind == last) }

  next = street.finish_turn()
  expect next.contains("Ann packs") or next.contains("Ann stands guard")
}

const small_words: List<Text> = ["a", "at", "from", "hole", "in", "mud", "my", "the", "to", "your"]

const other_words: List<Text> = [
  "wall", "dam", "mine", "up", "down", "hydrant", "Oak", "Ann", "Bob", "faster!", "it", "5",
  "wall?",
]

// The words that each verb can end in, for Ann at Bakery. A child's name depends on the deal.
table targets_of(verb: Verb) -> List<Text> {
  :pack  => ["wall", "dam", "mud", "mine"]
  :scoop => ["up", "down", "hydrant", "Bob"]
  :poke  => ["up", "down", "hydrant", "mine", "Ann", "Bob"]
  :move  => ["up", "down", "hydrant", "Oak", "Bob"]
}

type Opening = List<u8> where it.size <= 3

test "only a verb, small words and something that it can be done to replace my choice" (
  opening: Opening,
) {
  var ready = street_with_ann_at(1, ["Ann", "Bob", "Cy"])
  ready.type_line("Ann", "poke mine")
  words = small_words + other_words
  between = opening.map(index => words[Int(index) % words.size])
  for verb in Verb.all {
    for last in words {
      var street = copy ready
      reply = street.reply_to("Ann", "{verb.name} {between.join(" ")} {last}")
      is_choice = between.all(word => small_words.has(word)) and targets_of(verb).has(last)
      if reply.starts_with("! ") {
        expect not is_choice or last == "Bob"
        expect street.finish_turn().contains("Ann pokes a hole at home")
      } else {
        expect is_choice and reply.starts_with("You'll {verb.name} ")
      }
    }
  }
}

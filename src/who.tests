// What `who` says of the people and the stand-ins, and whose quarrels it shows.
import ./grudges { week_with_a_fibber }
import ./harness { TestStreet, street_dealt, street_with }

const mo_knows: Text = "Mo is a stand-in, and knows about Bob.\n"
const pip_knows: Text = "Pip is a stand-in, and knows about Ann.\n"
const mo_refuses: Text = "Mo isn't talking to Ann.\n"

// Ann overheard Mo's supper, Bob Pip's, Mo Bob's and Pip Ann's. Bob and Mo go in on turn 7.
fn game_with_mo_and_pip() -> TestStreet {
  street_dealt(:game, ["Ann", "Bob"], [9, 7, 7, 9], overheard: [2, 3, 1, 0])
}

test "who lists the stand-ins once a game is on, for a player or a watcher, and nobody else" {
  var porch = street_with(["Ann", "Bob"]), street = game_with_mo_and_pip()
  expect porch.reply_to("Ann", "who") == "On the street: Ann, Bob.\n"

  _ = street.sent_to("Bob")
  expect street.reply_to("Ann", "who") == "On the street: Ann, Bob.\n{mo_knows}{pip_knows}"
  expect street.sent_to("Bob") == ""

  street.admit("Di")
  expect street.sent_to("Di").starts_with("Hello, Di. On the street: Ann, Bob, Di.\nA game is on.")
  expect street.reply_to("Di", "who") == "On the street: Ann, Bob, Di.\n{mo_knows}{pip_knows}"
}

test "who lists no stand-ins in a game that has none" {
  var street = street_with(["Ann", "Bob", "Cy"])
  street.type_line("Ann", "start")
  expect street.reply_to("Ann", "who") == "On the street: Ann, Bob, Cy.\n"
}

test "who says the same of a stand-in until the results, whoever has gone indoors" {
  var street = game_with_mo_and_pip()
  while street.is_playing() {
    expect street.reply_to("Ann", "who") == "On the street: Ann, Bob.\n{mo_knows}{pip_knows}"
    street.step()
  }

  expect street.reply_to("Ann", "who") == "On the street: Ann, Bob.\n"
}

test "who lists an absent player's stand-in until they're back" {
  var street = game_with_mo_and_pip()
  for _ in 1..5 { _ = street.finish_turn() }
  street.leave("Bob")
  expect street.reply_to("Ann", "who")
    == "On the street: Ann.\nBob is a stand-in, and knows about Pip.\n{mo_knows}{pip_knows}"

  street.knock_as("Bob")
  expect street.reply_to("Ann", "who") == "On the street: Ann, Bob.\n{mo_knows}{pip_knows}"
}

test "between evenings, who doesn't say what a stand-in knows" {
  var street = street_dealt(:week, ["Ann"], [8, 8, 9])
  street.finish_evening()
  expect street.reply_to("Ann", "who")
    == "On the street: Ann.\nMo is a stand-in.\nPip is a stand-in.\n"
}

test "who shows a stand-in that has called me a liar, and not one that took my fib" {
  var street = game_with_mo_and_pip()
  expect street.reply_to("Ann", "w mo Bob goes on 99").contains("Liar!")
  expect street.reply_to("Ann", "w pip you go on 99").contains("Thanks.")
  while street.is_playing() {
    expect street.reply_to("Ann", "who")
      == "On the street: Ann, Bob.\n{mo_knows}{mo_refuses}{pip_knows}"
    street.step()
  }
}

test "who shows a grudge from the results until the next evening's, even if I missed being told" {
  var street = street_dealt(:week, ["Ann"], [8, 8, 9])
  expect street.reply_to("Ann", "w mo you go on 99").contains("Thanks.")
  street.leave("Ann")
  street.finish_evening()
  street.knock_as("Ann")
  expect street.reply_to("Ann", "who")
    == "On the street: Ann.\nMo is a stand-in.\n{mo_refuses}Pip is a stand-in.\n"

  street.step()
  while not street.evening().is_over() {
    expect street.reply_to("Ann", "who").contains(mo_refuses)
    street.step()
  }

  expect street.reply_to("Ann", "who")
    == "On the street: Ann.\nMo is a stand-in.\nPip is a stand-in.\n"
}

test "who shows a stand-in that called the truth a lie only until the results" {
  var street = week_with_a_fibber()
  expect street.reply_to("Ann", "w mo Bob goes on 9").contains("Liar!")
  while not street.evening().is_over() {
    expect street.reply_to("Ann", "who").contains(mo_refuses)
    street.step()
  }

  expect not street.reply_to("Ann", "who").contains("isn't talking")
  expect street.finish_turn().contains("=== TUESDAY ===")
  expect not street.reply_to("Ann", "who").contains("isn't talking")
}

test "my who doesn't show that someone else was called a liar, or has earned a grudge" {
  var quiet = street_dealt(:week, ["Ann", "Bob"], [8, 8, 8, 8])
  quiet.admit("Zed")
  if each(false, true) { quiet.type_line("Bob", "w mo Pip goes on 99") }

  var loud = copy quiet
  (about, answer) = each(("Pip", "Liar!"), ("Ann", "Thanks."))
  expect loud.reply_to("Ann", "w mo {about} goes on 1").contains(answer)
  while loud.evening().week?.finished != 2 {
    for name in ["Bob", "Zed"] {
      expect loud.reply_to(name, "who") == quiet.reply_to(name, "who")
    }

    loud.step()
    quiet.tick_at(loud.now)
  }
}

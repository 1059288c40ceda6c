// What a stand-in holds against a player overnight, and who is told of it.
import ./harness { TestStreet, street_dealt }

pub const fibbed: Text = "whispers: You fibbed to me. No swaps tomorrow.\n"
const sulks: Text = "whispers: I don't talk to fibbers.\n"

test "a fib costs the fibber that stand-in's swaps for one evening, even if it's taken back" {
  var street = street_dealt(:week, ["Ann", "Bob"], [9, 9, 8, 9])
  street.admit("Zed")
  for turn in each([99, 8, 8], [8, 99, 8], [99, 98, 97]) {
    expect street.reply_to("Ann", "w mo you go on {turn}").contains("Thanks.")
  }

  street.finish_evening()
  expect street.sent_to("Ann").ends_with("Tuesday starts in 15s.\nMo {fibbed}")
  for name in ["Bob", "Zed"] { expect not street.sent_to(name).contains("fib") }

  street.step()
  expect street.reply_to("Ann", "w mo you go on 99").ends_with("Mo {sulks}")
  expect street.reply_to("Bob", "w mo you go on 99").contains("Thanks.")
  expect street.reply_to("Ann", "w pip you go on 99").contains("Thanks.")
  street.finish_evening()
  expect street.sent_to("Ann").ends_with("Wednesday starts in 15s.\nPip {fibbed}")

  street.step()
  expect street.reply_to("Ann", "w mo you go on 99").contains("Thanks.")
}

test "each stand-in that I fibbed to says so, except on Friday" {
  var street = street_dealt(:week, ["Ann"], [8, 8, 8, 8])
  for is_told in [true, false, true, false, false] {
    for name in ["Dot", "Mo"] { street.type_line("Ann", "w {name} you go on 99") }
    street.finish_evening()
    text = street.sent_to("Ann")
    expect text.count(fibbed) == if is_told { 2 } else { 0 }
    expect text.ends_with("Mo {fibbed}Dot {fibbed}") == is_told
    if street.is_playing() { street.step() }
  }
}

test "a fibber who misses the results is never told, and still gets no swaps" {
  var street = street_dealt(:week, ["Ann"], [8, 8, 8, 8])
  street.type_line("Ann", "w mo you go on 99")
  street.leave("Ann")
  street.finish_evening()
  street.knock_as("Ann")
  street.step()
  street.type_line("Ann", "w mo you go on 99")
  text = street.sent_to("Ann")
  expect text.ends_with(sulks) and not text.contains(fibbed)
}

test "a stand-in whose player is back says nothing, and has its grudge for the next evening only" {
  var street = street_dealt(:week, ["Ann", "Bob"], [8, 8, 8, 8])
  street.admit("Zed")
  street.leave("Bob")
  expect street.reply_to("Ann", "w bob you go on 99").contains("Thanks.")
  street.knock_as("Bob")
  street.finish_evening()
  for name in street.visits.keys() { expect not street.sent_to(name).contains("fib") }

  street.step()
  street.type_line("Ann", "w bob you go on 99")
  expect street.sent_to("Bob").ends_with("Ann whispers: you go on 99\n")
  is_tuesday = each(true, false)
  if not is_tuesday {
    street.finish_evening()
    street.step()
  }

  street.leave("Bob")
  expect street.reply_to("Ann", "w bob you go on 99").ends_with("Bob {sulks}") == is_tuesday
}

// It's Monday for Bob, Ann, Cy and Mo. Bob goes on turn 9, and Mo says that it's 10.
pub fn week_with_a_fibber() -> TestStreet {
  for seed in 0..100 {
    street = street_dealt(:week, ["Bob", "Ann", "Cy"], [9, 8, 8, 8], seed: u64(seed))
    var trial = copy street
    reply = trial.reply_to("Ann", "w mo I go on 8")
    if reply.contains("Bob goes in on turn 10.") { return street }
  }

  panic("Mo never tells that fib")
}

test "a stand-in forgives the truth that it called a lie, and not its own fib told back" {
  var street = week_with_a_fibber()
  street.admit("Zed")
  expect street.reply_to("Ann", "w mo Bob goes on 9").contains("Liar!")
  expect street.reply_to("Cy", "w mo Bob goes on 10").contains("Thanks.")
  street.finish_evening()
  for name in street.visits.keys() {
    expect street.sent_to(name).contains(fibbed) == (name == "Cy")
  }

  street.step()
  expect street.reply_to("Ann", "w mo you go on 8").contains("Thanks.")
  expect street.reply_to("Cy", "w mo you go on 8").ends_with(sulks)
}

test "only a false time that was traded for or called a lie is held against me" {
  var street = week_with_a_fibber()
  (first, second, is_held) = each(
    ("Bob goes on 20", "hello", true),
    ("you go on 8", "you go on 8", false),
    ("you go on 0", "hello", false),
    ("Bob goes on 9", "you go on 99", false),
  )
  for message in [first, second] { street.type_line("Ann", "w mo {message}") }
  street.finish_evening()
  expect street.sent_to("Ann").contains(fibbed) == is_held
  street.step()
  expect street.reply_to("Ann", "w mo you go on 8").ends_with(sulks) == is_held
}

// Who may come out, whose place is kept, who's dealt in next, and what leaving does.
import ./command { Refusal }
import ./harness { TestStreet, street_with }
import ./street { max_people }

fn kid(index: Int) -> Text { "Kid{Char(u8(65 + index / 8))}{Char(u8(97 + index % 8))}" }

fn kids(count: Size) -> List<Text> { List.filled_by(count, i => kid(i)) }

test "a whole street can come out at once, and then one person a second" {
  var street = street_with(kids(max_people))
  for _ in 0..3 {
    street.leave(kid(0))
    expect street.admit(kid(0)) fails Refusal { .. }
    street.now += 1s
    street.admit(kid(0))
  }
}

test "a knock waits its turn like any arrival, and a wrong one doesn't use a turn up" {
  var street = street_with(kids(max_people))
  street.type_line(kid(0), "start")
  expect street.knock_as(kid(1)) fails Refusal {
    reason: "A lot of people have just come out. Try again in a second.",
  }

  street.now += 1s
  expect street.admit(kid(1), "wrong") fails Refusal { .. }
  street.knock_as(kid(1))
  expect street.knock_as(kid(1)) fails Refusal { .. }
}

test "a player's place on a full street is kept until the game ends" {
  var street = street_with(kids(max_people))
  street.type_line(kid(0), "start")
  street.now += 1m
  street.leave(kid(1))
  expect street.admit("Zed") fails Refusal { reason: "The street is full. Try again later." }
  for _ in 0..2 { street.knock_as(kid(1)) }
  expect street.reply_to(kid(0), "who").count("Kid") == max_people

  street.leave(kid(1))
  while street.is_playing() {
    expect street.admit("Zed") fails Refusal { reason: "The street is full. Try again later." }
    street.step()
  }

  street.admit("Zed")
}

test "no place is kept for a watcher, and a stand-in that was dealt in has no place or knock" {
  var street = street_with(["Ann"])
  street.type_line("Ann", "start 8")
  for i in 1..max_people { street.admit(kid(i)) }
  street.leave(kid(1))
  street.now += 1m
  street.admit("Zed")
  expect street.knock_as(street.line_up()[1]) fails Refusal { reason: "That knock doesn't work." }
}

test "with more than eight people, those who watched play next" {
  names = kids(max_people)
  var street = street_with(names)
  expect street.admit("Late") fails Refusal { .. }
  street.type_line(names[20], "start")
  expect street.line_up() == names[..8]
  street.finish_game()
  street.type_line(names[0], "start")
  expect street.line_up() == names[8..16]
}

test "someone who comes out during a game of eight is dealt into the next" {
  var street = street_with(kids(8))
  street.type_line(kid(0), "start")
  street.admit("Zed")
  street.finish_game()
  street.type_line("Zed", "start")
  expect street.line_up().has("Zed")
}

test "everyone who's out is dealt in, and only the next eight are told that they'll play next" {
  var street = street_with(["Ann", "Bob", "Cy", "Di", "Ed"])
  opening = street.reply_to("Ann", "start 3")
  expect opening.contains("\nOut in the rain: Ann, Bob, Cy, Di, Ed.\n")
  expect opening.count("\n  |\n") == 7  // The line runs on from each stop.
  for i, name in kids(9) {
    street.admit(name)
    prospect = if i < 8 { "play next" } else { "wait in line to play" }
    expect street.sent_to(name).contains("\nA game is on. You can watch, talk, and {prospect}.\n")
  }
}

test "a week is one game for kept places and the line to play" {
  names = kids(max_people)
  var street = street_with(names)
  street.type_line(kid(0), "week")
  street.leave(kid(1))
  for _ in 0..4 {
    street.finish_evening()
    expect street.admit("Zed") fails Refusal { reason: "The street is full. Try again later." }
    expect street.line_up() == names[..8]
  }

  street.finish_evening()
  street.admit("Zed")
  street.type_line("Zed", "week")
  expect street.line_up() == names[8..16]
}

fn TestStreet.is_taken(self, name: Str) -> Bool {
  @visits.has(name) or (@is_playing() and @line_up().has(name))
}

type Kid = Int where 0 <= it < 20
type Happening = comes(Kid) | goes(Kid) | game_starts_or_ends

// A person has been waiting since they came out, or since their last game ended.
test "nobody is dealt in ahead of one who waited longer, or was told that they'd play next" (
  happenings: List<Happening>,
) {
  var street = street_with([])
  var waiting_since = Map<Text, MonotonicTime>(), promised = Set<Text>()
  crowd = List.filled_by(each(9, 20), i => Happening.comes(i))
  a_game = [Happening.game_starts_or_ends, :game_starts_or_ends]
  for happening in crowd[..8] + a_game[..1] + crowd[8..] + happenings + a_game {
    street.now += 1m
    match happening {
      :comes(who) => if not street.is_taken(kid(who)) {
        street.admit(kid(who))
        waiting_since[kid(who)] = street.now
        if street.sent_to(kid(who)).contains("play next") { promised.add(kid(who)) }
      }
      :goes(who) => if waiting_since.swap_remove(kid(who)) is not none {
        street.leave(kid(who))
        promised.swap_remove(kid(who))
      }
      :game_starts_or_ends if street.is_playing() => {
        for name in street.line_up() {
          if waiting_since.has(name) { waiting_since[name] = street.now }
        }

        street.finish_game()
      }
      :game_starts_or_ends => {
        street.type_line(waiting_since.keys().first() else continue, "start")
        players = street.line_up().filter(name => waiting_since.has(name))
        expect players.size == min(waiting_since.size, 8)
        for name, since in waiting_since {
          if players.has(name) { continue }
          expect not promised.has(name)
          expect players.all(
            player => waiting_since.get(player) is some(theirs) and theirs <= since
          )
        }

        promised = Set()
      }
    }
  }
}

test "a visit that's over can't read, speak or leave as the next person with its name" {
  var street = street_with(["Ann", "Bob"])
  former = street.visit_of("Bob")
  street.leave("Bob")
  street.admit("Bob")
  _ = street.sent_to("Ann")

  street.type_on(former, "say boo")
  street.real.leave(former)
  expect street.sent_to("Ann") == ""
  expect street.real.outboxes.collect(former).text == "You've come out somewhere else.\n"
  expect street.sent_to("Bob").starts_with("Hello, Bob.")
}

test "a game is off once all its players have gone" {
  var street = street_with(["Ann"])
  street.type_line("Ann", "start")
  street.admit("Zed")
  street.leave("Ann")
  expect not street.is_playing()
  street.type_line("Zed", "start")
}

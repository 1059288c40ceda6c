// The street's private parts, for harness.tests, and then the tests in which people do anything at
// all, in any order. The tests of one rule are in the file that's named for it.
import ./fixtures { knock_ending, luck_of }
import ./game { Game }
import ./harness { street_with }

pub fn evening_of(street: Street) -> read Evening? { street.evening }

// Begins a game that was dealt by hand for everyone on the street, with the knocks that `luck_of`
// gives. `names` is its whole line-up.
pub fn begin_by_hand(edit street: Street, span: Span, names: [Text], dealt: Game, seed: u64) {
  now = Clock.monotonic()
  var tonight = Evening.new(street.people, dealt, street.pace, random.new(seed), now, span)
  evening.set_names(edit tonight, names)
  street.evening = tonight
  for child, name in street.people { street.knocks[name] = luck_of(seed).knocks[child] }
}

// Changes what everyone went in with, once they're all indoors.
pub fn set_scores(edit street: Street, scores: [Size]) {
  edit tonight = street.evening else panic("the results are still to come")
  evening.set_scores(edit tonight, scores)
}

type Who = Int where 0 <= it < 4
type Step = come(Who) | go(Who) | knocks(Who) | types(Who, line: u8) | ticks(u8)

const sample_lines: List<Text> = [
  "start", "start 8", "pack", "scoop up", "scoop down", "poke up", "poke mine", "poke mo", "look",
  "move down", "move oak", "move corner", "w mo you go on 8", "w pip i go on 1", "w ann hi", "who",
]

test "whatever people do, and in whatever order, the game can run to its end" (
  steps: List<Step>,
  seed: u64,
) {
  names: List<Text> = ["Ann", "Bob", "Mo", "Pip"]
  var street = street_with(names[..2])
  street.type_line("Ann", each("start 8", "week"), seed)
  for step in steps {
    match step {
      :come(who) => street.admit(names[who]) catch _ {}
      :go(who) => if street.visits.has(names[who]) { street.leave(names[who]) }
      :knocks(who) => if street.real.seat_of(names[who]) is not none {
        street.knock_as(names[who]) catch _ { continue }
      }
      :types(who, line) => if street.visits.has(names[who]) {
        street.type_line(names[who], sample_lines[Int(line) % sample_lines.size], seed) catch _ {}
      }
      :ticks(count) => for _ in 0..count % 16 {
        if street.is_playing() { street.step() }
      }
    }
  }

  for _ in 0..2000 {
    if street.is_playing() { street.step() }
  }

  expect not street.is_playing()
}

// A move is a line that one of three players types, or else a step of the clock.
type Moves = List<(Who, u8)> where it.size <= 40

test "until I choose, a turn is never played sooner than my screen said" (moves: Moves, seed: u64) {
  names: List<Text> = ["Ann", "Bob", "Cy"]
  var street = street_with(names)
  var promised = Map<Text, MonotonicTime>(), chosen = Set<Text>()
  street.type_line("Ann", "start", seed)
  for step in 0..200 {
    for name in names {
      text = street.sent_to(name)
      if text.cut_text("Choose within ").1 is some(rest) {
        promised[name] = street.now + 1s * (rest.cut('s').0.to_int() else panic("no seconds"))
      }

      if text.starts_with("You'll pack") { chosen.add(name) }
      if text.contains("The rain comes down") {
        deadline = promised.swap_remove(name) else street.now
        has_chosen = chosen.swap_remove(name)
        expect has_chosen or deadline <= street.now
      }
    }

    if moves.get(step) is some((who, line)) and names.get(who) is some(name) {
      street.type_line(name, ["pack", "look", "say hey"][line % 3]) catch Refusal(_) {}
    } else {
      if not street.is_playing() { break }
      street.step()
    }
  }
}

// Any connection that there has ever been can act, even if its visit is over.
type Act = knocks(Who) | hangs_up(u8) | types(u8, line: u8) | ticks

test "however players come and go, each seat has one player, and no turn passes its deadline" (
  acts: List<Act>,
  seed: u64,
) {
  names: List<Text> = ["Ann", "Bob", "Cy", "Di"]
  var street = street_with(names)
  var visits = names.map(name => street.visit_of(name))
  var latest = Map.of_pairs([("Ann", 0), ("Bob", 1), ("Cy", 2), ("Di", 3)])
  street.type_line("Ann", "start 5", seed)
  for name in names { _ = street.sent_to(name) }
  var opened = street.now
  for act in acts {
    match act {
      :knocks(who) => {
        street.knock_as(names[who]) catch Refusal(_) { continue }
        visits.push(street.visit_of(names[who]))
        latest[names[who]] = visits.size - 1
      }
      :hangs_up(which) => {
        at = Int(which) % visits.size
        street.real.leave(visits[at])
        latest.retain((_, index) => index != at)
      }
      :types(which, line) => {
        at = Int(which) % visits.size
        street.type_on(visits[at], sample_lines[Int(line) % sample_lines.size]) catch Refusal(_) {}
        if not latest.values().has(at) {
          expect names.all(name => not latest.has(name) or street.sent_to(name) == "")
        }
      }
      :ticks => {
        street.step()
        opened = street.now
      }
    }

    evening = street.real.evening else {
      expect latest.is_empty() or act is :ticks
      return
    }

    expect evening.due() <= opened + 60s
    for child, name in names { expect evening.is_stand_in(child) == not latest.has(name) }
    for at, visit in visits {
      outbox = street.real.outboxes.collect(visit)
      expect outbox.is_last == (latest.get(visit.name) != at)
      expect not outbox.text.contains(knock_ending)  // No knock is sent again.
    }
  }
}

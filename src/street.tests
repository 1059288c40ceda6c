import ./game { Game }
import ./fixtures { game_on, luck_of }

pub fn evening_of(street: Street) -> read Evening? { street.evening }

// Begins a game that was dealt by hand for everyone on the street, with the knocks that `luck_of`
// gives. `names` is its whole line-up.
pub fn begin_by_hand(edit street: Street, span: Span, names: [Text], dealt: Game, seed: u64) {
  now = Clock.monotonic()
  var tonight = Evening.new(street.people, dealt, street.pace, random.new(seed), now, span)
  evening.set_names(edit tonight, names)
  street.evening = tonight
  for child, name in street.people { street.knocks[name] = luck_of(seed).knocks[child] }
}

// Changes what everyone went in with, once they're all indoors.
pub fn set_scores(edit street: Street, scores: [Size]) {
  edit tonight = street.evening else panic("the results are still to come")
  evening.set_scores(edit tonight, scores)
}

fn street_with(names: [Text]) -> Street {
  var street = Street.new(Pace { turn: 60s, pause: 1s }, Clock.monotonic())
  for name in names { _ = street.join(name, Clock.monotonic()) }
  street
}

fn Street.visit_of(self, name: Str) -> Visit { outboxes.current_visit(@outboxes, name) }

fn Street.type_line(edit self, name: Str, line: Str, seed: u64 = 1) {
  @obey(@visit_of(name), command.parse(line) else return, Clock.monotonic(), luck_of(seed))
}

fn Street.sent_to(edit self, name: Str) -> Text { @outboxes.collect(@visit_of(name)).text }

fn Street.reply_to(edit self, name: Str, line: Str) -> Text {
  @wake(@visit_of(name))
  @type_line(name, line) catch refusal { return "! {refusal.reason}" }
  @sent_to(name)
}

fn Street.names_in_game(self) -> List<Text> { (@evening else panic("no game")).names }

// Comes back with the knock that `luck_of` gives that player.
fn Street.knock_as(edit self, name: Str, now: MonotonicTime) -> Visit {
  child = @seat_of(name) else panic("{name} has no seat")
  @admit(Greeting { name, knock: "{Char(u8(66 + child))}AAAAAAAAA" }, now)
}

// Returns all that Ann is sent from now until the next turn has opened.
fn Street.finish_turn(edit self) -> Text {
  _ = @sent_to("Ann")
  var text = ""
  while not text.contains("=== TURN") {
    @tick(@due() else panic("the game ended"))
    text.add(@sent_to("Ann"))
  }

  text
}

type Who = Int where 0 <= it < 4
type Step = come(Who) | go(Who) | knocks(Who) | types(Who, line: u8) | ticks(u8)

const sample_lines: List<Text> = [
  "start", "start 8", "pack", "scoop up", "scoop down", "poke up", "poke mine", "poke mo", "look",
  "move down", "move oak", "move corner", "w mo you go on 8", "w pip i go on 1", "w ann hi", "who",
]

test "whatever people do, and in whatever order, the game can run to its end" (
  steps: List<Step>,
  seed: u64,
) {
  names: List<Text> = ["Ann", "Bob", "Mo", "Pip"]
  var street = street_with(names[..2])
  street.type_line("Ann", each("start 8", "week"), seed)
  for step in steps {
    match step {
      :come(who) => _ = street.join(names[who], Clock.monotonic()) catch _ {}
      :go(who) => if street.people.has(names[who]) { street.leave(street.visit_of(names[who])) }
      :knocks(who) => if street.seat_of(names[who]) is not none {
        _ = street.knock_as(names[who], Clock.monotonic()) catch _ { continue }
      }
      :types(who, line) => if street.people.has(names[who]) {
        street.wake(street.visit_of(names[who]))
        street.type_line(names[who], sample_lines[Int(line) % sample_lines.size], seed) catch _ {}
      }
      :ticks(count) => for _ in 0..count % 16 { street.tick(street.due() else break) }
    }
  }

  for _ in 0..2000 { street.tick(street.due() else break) }
  expect street.evening is none
}

// A move is a line that one of three players types, or else a step of the clock.
type Moves = List<(Who, u8)> where it.size <= 40

test "until I choose, a turn is never played sooner than my screen said" (moves: Moves, seed: u64) {
  names: List<Text> = ["Ann", "Bob", "Cy"]
  var street = street_with(names), now = Clock.monotonic()
  var promised = Map<Text, MonotonicTime>(), chosen = Set<Text>()
  street.obey(street.visit_of("Ann"), :start(3), now, luck_of(seed))
  for step in 0..200 {
    for name in names {
      text = street.sent_to(name)
      if text.cut_text("Choose within ").1 is some(rest) {
        promised[name] = now + 1s * (rest.cut('s').0.to_int() else panic("no seconds"))
      }

      if text.starts_with("You'll pack") { chosen.add(name) }
      if text.contains("The rain comes down") {
        (deadline, has_chosen) = (promised.swap_remove(name) else now, chosen.swap_remove(name))
        expect has_chosen or deadline <= now
      }
    }

    if moves.get(step) is some((who, line)) and names.get(who) is some(name) {
      typed = command.parse(["pack", "look", "say hey"][line % 3]) else panic("no line is blank")
      street.wake(street.visit_of(name))
      street.obey(street.visit_of(name), typed, now, luck_of(seed)) catch Refusal(_) {}
    } else {
      now = street.due() else break
      street.tick(now)
    }
  }
}

// Any connection that there has ever been can act, even if its visit is over.
type Act = knocks(Who) | hangs_up(u8) | types(u8, line: u8) | ticks

test "however players come and go, each seat has one player, and no turn passes its deadline" (
  acts: List<Act>,
  seed: u64,
) {
  names: List<Text> = ["Ann", "Bob", "Cy", "Di"]
  var street = street_with(names), now = Clock.monotonic()
  var visits = names.map(name => street.visit_of(name))
  var latest = Map.of_pairs([("Ann", 0), ("Bob", 1), ("Cy", 2), ("Di", 3)])
  street.type_line("Ann", "start 5", seed)
  for name in names { _ = street.sent_to(name) }
  var opened = now
  for act in acts {
    match act {
      :knocks(who) => {
        visits.push(street.knock_as(names[who], now) catch Refusal(_) { continue })
        latest[names[who]] = visits.size - 1
      }
      :hangs_up(which) => {
        at = Int(which) % visits.size
        street.leave(visits[at])
        latest.retain((_, index) => index != at)
      }
      :types(which, line) => {
        at = Int(which) % visits.size
        typed = command.parse(sample_lines[Int(line) % sample_lines.size]) else panic("it's blank")
        street.obey(visits[at], typed, now, luck_of(seed)) catch Refusal(_) {}
        if not latest.values().has(at) {
          expect names.all(name => not latest.has(name) or street.sent_to(name) == "")
        }
      }
      :ticks => {
        now = max(now, street.due() else panic("the game is on"))
        street.tick(now)
        opened = now
      }
    }

    evening = street.evening else {
      expect latest.is_empty() or act is :ticks
      return
    }

    expect evening.due() <= opened + 60s
    for child, name in names { expect evening.is_stand_in(child) == not latest.has(name) }
    for at, visit in visits {
      outbox = street.outboxes.collect(visit)
      expect outbox.is_last == (latest.get(visit.name) != at)
      expect not outbox.text.contains("AAAAAAAAA")  // Every knock ends so, and none is sent again.
    }
  }
}

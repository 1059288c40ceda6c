// Drives a street as its connections and its clock would, for the tests of every rule.
import ./command { Greeting, Refusal }
import ./evening { Evening, Pace, Span }
import ./fixtures { game_on, knock_of, luck_of }
import ./gutter { Gutter }
import ./outboxes { Visit }
import ./street { Luck, Street, begin_by_hand, evening_of }

// Time only passes when a test waits, or takes a step of the clock.
pub data TestStreet {
  real: Street,
  now: MonotonicTime,
  visits: Map<Text, Visit> = Map(),  // those whose connections look open
}

// Those people have come out, and no game is on.
pub fn street_with(names: [Text], pace: Pace = Pace { turn: 60s, pause: 1s }) -> TestStreet {
  now = Clock.monotonic()
  var street = TestStreet { real: Street.new(pace, now), now }
  for name in names { street.admit(name) }
  street
}

// It's turn 1 for three or four children, who go in on those turns. They're the players, and then
// as many as are needed of the stand-ins Mo, Pip and Dot. `overheard` is as for `game_on`.
pub fn street_dealt(
  span: Span,
  players: [Text],
  suppers: [Int],
  overheard: [Size] = [],
  seed: u64 = 1,
) -> TestStreet {
  stops: List<Size> = [1, 4, 2, 5]
  dealt = game_on(Gutter.new([5, 3, 3, 5, 3, 3], 3), stops[..suppers.size], suppers, overheard)
  names = players + ["Mo", "Pip", "Dot"]
  var street = street_with(players)
  begin_by_hand(edit street.real, span, names[..suppers.size], dealt, seed)
  street
}

// Answers "What's your name?" on a new connection.
pub fn TestStreet.admit(edit self, name: Str, knock: Text? = none) {
  @visits[name] = @real.admit(Greeting { name, knock }, @now)
}

// Comes back with the knock that `luck_of` gives that player.
pub fn TestStreet.knock_as(edit self, name: Str) {
  @admit(name, knock_of(@evening().seat_of(name) else panic("{name} has no seat")))
}

pub fn TestStreet.visit_of(self, name: Str) -> Visit {
  @visits.get(name) else panic("{name} is away")
}

pub fn TestStreet.leave(edit self, name: Str) {
  @real.leave(@visit_of(name))
  @visits.swap_remove(name)
}

// Types on any connection, even one whose visit is over. `luck` is for a game that the line starts.
pub fn TestStreet.type_on(edit self, visit: Visit, line: Str, luck: Luck = luck_of(1)) {
  @real.wake(visit)
  @real.obey(visit, command.parse(line) else return, @now, luck)
}

pub fn TestStreet.type_line(edit self, name: Str, line: Str, seed: u64 = 1) {
  @type_on(@visit_of(name), line, luck_of(seed))
}

// Returns what that person has been sent since they last read.
pub fn TestStreet.sent_to(edit self, name: Str) -> Text {
  @real.outboxes.collect(@visit_of(name)).text
}

// Returns just the answer to that line, or "! " and the reason if it's refused.
pub fn TestStreet.reply_to(edit self, name: Str, line: Str) -> Text {
  _ = @sent_to(name)
  @type_line(name, line) catch Refusal(refusal) { return "! {refusal.reason}" }
  @sent_to(name)
}

pub fn TestStreet.due(self) -> MonotonicTime? { @real.due() }

pub fn TestStreet.is_playing(self) -> Bool { @due() is not none }

pub fn TestStreet.tick_at(edit self, time: MonotonicTime) {
  @now = time
  @real.tick(time)
}

// Takes the clock's next step, as soon as it's due.
pub fn TestStreet.step(edit self) { @tick_at(max(@now, @due() else panic("no game is on"))) }

// Returns all that Ann is sent from now until the next turn has opened.
pub fn TestStreet.finish_turn(edit self) -> Text {
  _ = @sent_to("Ann")
  var text = ""
  while not text.contains("=== TURN") {
    @step()
    text.add(@sent_to("Ann"))
  }

  text
}

// Plays on to an evening's results.
pub fn TestStreet.finish_evening(edit self) {
  @step()
  while @is_playing() and not @evening().is_over() { @step() }
}

pub fn TestStreet.finish_game(edit self) {
  while @is_playing() { @step() }
}

pub fn TestStreet.evening(self) -> read Evening { evening_of(@real) else panic("no game is on") }

pub fn TestStreet.line_up(self) -> List<Text> { @evening().names }

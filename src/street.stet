// Everyone who is connected, what they say to each other, and the game that they're playing.
import random
import rate_limit { Bucket, BucketLimit }
import shared_state { Visitor }
import ./choice
import ./command { Command, Greeting, Refusal, Verb }
import ./deal
import ./evening { Evening, Pace, Span }
import ./game
import ./gossip
import ./knock { Knock, knock_size }
import ./outboxes { Outboxes, Visit, was_told }
import ./screens

pub const max_people = 32

// Each newcomer may type a burst of lines, so reconnecting would be a way round the typing pace.
const arrival_pace = BucketLimit { n: 1, per: 1s, burst: max_people }

const called_off: Text = "All the players have gone, so that game is off."

pub type Street {
  people: List<Text>,        // in line for the next game, with those who've waited longest first
  evening: Evening?,         // between a week's evenings, the one that's just over
  knocks: Map<Text, Knock>,  // by name, for those who've been dealt in since they came out
  pace: Pace,
  arrivals: Bucket,
  pub outboxes: Outboxes,
}
  // Only the clock moves a game along. Nobody who comes, goes or types can replace it or hold it
  // up. `obey` has its own claim, since it can replace a week that all its players have left.
  claim every method except [tick, open_tomorrow, obey, start] {
    if old @evening is some(was) and @evening is some(now) { stands_still(was, now) }
  }

  claim every method except [tick, end_evening, open_tomorrow, leave, call_off, end_game] {
    old @evening is none or @evening is not none
  }

  // A stand-in never plays the seat of a person who's here.
  claim if @evening is some(evening) {
    every name in @people {
      if evening.seat_of(name) is some(child) { not evening.is_stand_in(child) }
    }
  }

  // A knock is gone once its name is free, so it can't be used on the next person with that name.
  claim every name, _ in @knocks {
    @people.has(name) or (@evening is some(evening) and evening.names.has(name))
  }

  // Whoever is connected keeps the knock that they have.
  claim every method {
    every name in @people {
      if (old @knocks).has(name) { @knocks.get(name) == (old @knocks).get(name) }
    }
  }

  // So does whoever has a seat. `obey` has its own claim, since a new game has new seats.
  claim every method except [obey, start] {
    if @evening is some(evening) {
      every name in evening.names {
        if (old @knocks).has(name) { @knocks.get(name) == (old @knocks).get(name) }
      }
    }
  }

// Nothing has moved: the game, the week's totals, the turn's deadline, or the next evening's time.
spec fn stands_still(was: Evening, now: Evening) -> Bool {
  identical(now.game, was.game)
    and now.week == was.week
    and now.deadline() == was.deadline()
    and now.is_over() == was.is_over()
    and if was.is_over() { now.due() == was.due() }
}

pub fn Street.new(pace: Pace, now: MonotonicTime) -> Street {
  arrivals = Bucket.full(arrival_pace, now)
  Street { people: [], evening: none, knocks: Map(), pace, arrivals, outboxes: Outboxes.new() }
}

pub fn Street.visit_tables(edit self, edit visitor: Visitor) {
  @outboxes.visit_tables(edit visitor)
}

fn Street.seat_of(self, name: Str) -> Size? {
  claim if result is some(child) { @evening is some(evening) and evening.names[child] == name }

  (try @evening).seat_of(name)
}

// A seat's name stays taken until its game ends, or anyone could claim its news and its dam.
fn Street.has_name(self, name: Str) -> Bool { @people.has(name) or @seat_of(name) is not none }

// A player who has gone keeps their place on the street until the game ends.
fn Street.places_kept(self) -> Int { @knocks.count((player, _) => not @people.has(player)) }

// A game is on, and none of its players is connected. Only a week carries on like that.
fn Street.is_deserted(self) -> Bool {
  @evening is some(evening) and not evening.names.any(player => @people.has(player))
}

// Lets in a newcomer, or a player who's coming back.
pub fn Street.admit(edit self, greeting: Greeting, now: MonotonicTime) -> Visit fails Refusal {
  claim if succeeds {
    result.name == greeting.name and @outboxes.is_current(result)
  }

  // Nobody gets a name that's in use without its knock.
  spec has_knock = (old @knocks).get(greeting.name) is some(knock)
    and greeting.knock is some(typed)
    and knock.matches(typed)
  claim if succeeds and (old self).has_name(greeting.name) { has_knock }

  // With it, only the limit on arrivals can keep a player out.
  claim if has_knock and fails { Street.pace_arrival failed _ }

  // Someone who comes back while their connection looks open keeps their place in line.
  claim if (old @people).has(greeting.name) { @people == old @people }

  // A player is then waited for, unless they're indoors or their earlier choice still stands.
  spec seat = (old self).seat_of(greeting.name)
  claim if succeeds and seat is some(child) and old @evening is some(was) {
    @evening is some(evening)
      and evening.choices() == was.choices()
      and not evening.is_stand_in(child)
      and evening.is_awaited(child) == (was.game.is_outside(child) and was.choices()[child] is none)
  }

  // Someone who's refused disturbs nobody.
  claim if fails { identical(self, Street { ..old self, arrivals: @arrivals }) }

  match greeting.knock {
    some(typed) => @come_back(greeting.name, typed, now)
    none => @join(greeting.name, now)
  }
}

fn Street.pace_arrival(edit self, now: MonotonicTime) fails Refusal {
  if @arrivals.try_take(arrival_pace, now) is :wait(_) {
    fail Refusal { reason: "A lot of people have just come out. Try again in a second." }
  }
}

fn Street.join(edit self, name: Str, now: MonotonicTime) -> Visit fails Refusal {
  if @has_name(name) {
    fail Refusal { reason: "{name} is taken. Try another name, or type it with your knock." }
  }

  // A knock passes for a name, and a newcomer's name is announced to everyone.
  if @knocks.any((_, knock) => knock.matches(name)) {
    fail Refusal { reason: "Type your name first, and then your knock." }
  }

  if @people.size + @places_kept() >= max_people {
    fail Refusal { reason: "The street is full. Try again later." }
  }

  @pace_arrival(now)
  @outboxes.tell_everyone("{name} comes out.")
  @people.push(name)
  visit = @outboxes.open(name)
  @outboxes.tell(name, "Hello, {name}. {@roll_call()}")
  if @evening is not none {
    is_next = @people.count(person => @seat_of(person) is none) <= game.max_children
    prospect = if is_next { "play next" } else { "wait in line to play" }
    @outboxes.tell(name, "A game is on. You can watch, talk, and {prospect}.")
  }

  @look(name, now)
  visit
}

// If the player's old connection is still open, its visit ends here, and they never leave.
fn Street.come_back(edit self, name: Str, typed: Str, now: MonotonicTime) -> Visit fails Refusal {
  if @knocks.get(name)?.matches(typed) != true {
    // Someone who types "Mary Ann" isn't knocking.
    if typed.size != knock_size and not @has_name(name) { fail command.not_a_name() }
    fail Refusal { reason: "That knock doesn't work." }
  }

  @pace_arrival(now)
  if @seat_of(name) is some(child) and edit @evening is some(evening) { evening.hand_back(child) }
  @outboxes.close(name)
  @outboxes.tell_everyone("{name} is back.")
  @people.push_unique(name)
  visit = @outboxes.open(name)
  @look(name, now)
  visit
}

pub fn Street.leave(edit self, visit: Visit) {
  claim if not (old @outboxes).is_current(visit) { identical(self, old self) }

  // The game goes on while any of its players is here, with a stand-in in the empty seat.
  claim if old @evening is some(was) and was.names.any(player => @people.has(player)) {
    @evening is not none
  }

  claim if (old @outboxes).is_current(visit) and (old self).seat_of(visit.name) is some(child) {
    if @evening is some(evening) { evening.is_stand_in(child) }
  }

  // A week goes on even without them.
  claim if old @evening is some(was) and was.week is not none { @evening is not none }

  // Nobody is kept waiting any longer because someone has gone.
  claim if (old self).due() is some(was) and @due() is some(due) { due <= was }

  if not @outboxes.is_current(visit) { return }
  name = visit.name
  seat = @seat_of(name)
  if seat is none { @knocks.swap_remove(name) }
  @people.retain(person => person != name)
  @outboxes.close(name)
  @outboxes.tell_everyone("{name} has gone.")
  child = seat else return
  is_last_player = @is_deserted()
  edit evening = @evening else panic("a seat is in a game")
  evening.hand_over(child)
  if evening.week is none and is_last_player {
    @call_off()
  } else if evening.game.is_outside(child) {
    @outboxes.tell_everyone("A stand-in takes over as {name}.")
  }
}

// The players who have gone lose their knocks along with their seats.
fn Street.end_game(edit self) {
  @evening = none
  @knocks.retain((name, _) => @people.has(name))
}

fn Street.call_off(edit self) {
  @end_game()
  @outboxes.tell_everyone("{called_off}\n{screens.porch}")
}

// Any line at all shows that a player is back, even one that's then refused.
pub fn Street.wake(edit self, visit: Visit) {
  claim if not (old @outboxes).is_current(visit) { identical(self, old self) }

  if not @outboxes.is_current(visit) { return }
  if @seat_of(visit.name) is some(child) and edit @evening is some(evening) { evening.wake(child) }
}

// The random numbers for a game. `seed` decides how it goes, and there's a knock for every seat,
// in case its player has none.
pub data Luck { seed: u64, knocks: List<Knock> } where knocks.size == game.max_children

// Only a command that starts a game needs `luck`.
pub fn Street.obey(edit self, visit: Visit, command: Command, now: MonotonicTime, luck: Luck?) {
  proved require if command is :start(_, _) { luck is not none }

  // Lines can still arrive from a connection whose visit is over, and they do nothing.
  spec is_current = (old @outboxes).is_current(visit)
  claim if not is_current { identical(self, old self) }

  // No command replaces a game or holds it up, unless it starts one when all the players have gone.
  claim if old @evening is some(was) {
    is_left = every player in was.names { not (old @people).has(player) }
    (is_left and command is :start(_, _))
      or (@evening is some(evening) and stands_still(was, evening))
  }

  // A command that's refused changes nothing in the game, so every choice stands.
  claim if fails { identical(@evening, old @evening) }

  // Only the start of a game changes any knock.
  claim if fails or command is not :start(_, _) { identical(@knocks, old @knocks) }

  // Only the two ends of a whisper are sent anything, whether or not it's refused.
  claim if command is :whisper(listener, _) {
    every other: Text {
      other == visit.name or other == listener or @outboxes.of(other) == (old @outboxes).of(other)
    }
  }

  // A whisper to another person reaches them, and the street keeps no record of it.
  claim if is_current and command is :whisper(listener, message) {
    if listener != visit.name and @people.has(listener) {
      succeeds
        and was_told(old @outboxes, @outboxes, listener, visit.name + " whispers: " + message)
        and identical(self, Street { ..old self, outboxes: @outboxes })
    }
  }

  // `who` changes nothing but what its asker is sent.
  claim if command is :who {
    succeeds and identical(self, Street { ..old self, outboxes: @outboxes }) and every other: Text {
      other == visit.name or @outboxes.of(other) == (old @outboxes).of(other)
    }
  }

  // Others are told that there was a choice, and not what it was.
  claim before Outboxes.tell(_, listener, line) {
    command is not :choose(_, _) or listener == visit.name or line == visit.name + " has chosen."
  }

  if not @outboxes.is_current(visit) { return }
  name = visit.name
  match command {
    :say(message) => @say(name, message)
    :whisper(listener, message) => @whisper(name, listener, message)
    :start(span, child_count) =>
      @start(name, span, child_count, now, luck else panic("a start comes with its luck"))
    :choose(verb, target) => @choose(name, verb, target)
    :look => @look(name, now)
    :who => @who(name)
    :help => @outboxes.tell(name, screens.help)
    :quit => @outboxes.tell(name, "Bye. Wipe your feet.")
  }
}

fn Street.say(edit self, name: Str, message: Str) {
  @outboxes.tell_everyone("{name} says: {message}")
}

fn Street.whisper(edit self, name: Str, listener: Str, message: Str) fails Refusal {
  if listener == name { fail Refusal { reason: "You mutter to yourself." } }
  if not @has_name(listener) { fail Refusal { reason: "There's no {listener} here." } }

  @outboxes.tell(name, "You whisper to {listener}: {message}")
  if @people.has(listener) {
    return @outboxes.tell(listener, "{name} whispers: {message}")
  }

  speaker = @seat_of(name) else fail Refusal { reason: "{listener} only whispers with players." }
  stand_in = @seat_of(listener) else panic("a name that isn't a person's is a seat's")
  edit evening = @evening else panic("a seat is in a game")
  @outboxes.tell(name, "{listener} whispers: {evening.confide(speaker, stand_in, message)}")
}

fn Street.roll_call(self) -> Text { "On the street: {@people.join(", ")}." }

fn Street.who(edit self, name: Str) {
  // A person is shown the stand-ins as their own seat sees them.
  claim before screens.stand_ins(_, reader) { reader == (old self).seat_of(name) }

  var lines: List<Text> = [@roll_call()]
  if @evening is some(evening) { lines.append(screens.stand_ins(evening, @seat_of(name))) }
  @outboxes.tell(name, lines.join("\n"))
}

fn Street.start(
  edit self,
  name: Str,
  span: Span,
  child_count: Size,
  now: MonotonicTime,
  luck: Luck,
) {
  // It's refused, and changes nothing, exactly when a game has a player connected.
  claim fails == (old @evening is some(was) and was.names.any(player => (old @people).has(player)))
  claim if fails { identical(self, old self) }

  if @evening is not none {
    if not @is_deserted() { fail Refusal { reason: "A game is on already." } }
    @end_game()
    @outboxes.tell_everyone(called_off)
  }

  players = copy @people.first_items(game.max_children)
  var rng = random.new(luck.seed)
  dealt = deal.new_game(max(child_count, players.size), edit rng)
  evening = Evening.new(players, dealt, @pace, rng, now, span)
  @outboxes.tell_everyone("{name} starts a {span.name}.\n{screens.line_up(evening)}")
  @evening = evening
  for child, player in players {
    invariant every holder, _ in @knocks { @people.has(holder) }
    invariant every holder in @people {
      if (old @knocks).has(holder) { @knocks.get(holder) == (old @knocks).get(holder) }
    }

    @give_knock(player, luck.knocks[child])
  }

  @open_evening(now)
}

// Someone who has a knock already is told that one, since their connection may be dead.
fn Street.give_knock(edit self, name: Str, fresh: Knock) {
  proved require @people.has(name)

  // That person is sent their own knock, and nobody else is sent anything.
  claim @knocks.get(name) is some(knock)
    and was_told(old @outboxes, @outboxes, name, knock.reminder(name))

  claim every other: Text {
    other == name or @outboxes.of(other) == (old @outboxes).of(other)
  }

  @outboxes.tell(name, @knocks.get_or_insert(name, fresh).reminder(name))
}

fn Street.choose(edit self, name: Str, verb: Verb, target: Str?) fails Refusal {
  // The choice that's confirmed is the one that's now kept for the turn.
  claim if succeeds {
    @evening is some(evening)
      and @seat_of(name) is some(child)
      and evening.choices()[child] is some(action)
      and was_told(old @outboxes, @outboxes, name, "You'll " + choice.describe(action) + ".")
  }

  seat = @seat_of(name)
  edit evening = @evening else fail Refusal { reason: "There's no game yet. Type start." }
  child = seat else fail Refusal { reason: "You're only watching this game." }
  if evening.is_over() { fail Refusal { reason: "Wait for tomorrow." } }
  if not evening.is_choosing() { fail Refusal { reason: "Wait for the water to settle." } }
  if not evening.game.is_outside(child) { fail Refusal { reason: "You're indoors. Eat up." } }

  action = choice.action_for(evening.game, evening.names, child, verb, target)
  was_awaited = evening.is_awaited(child)
  evening.choose(child, action)
  @outboxes.tell(name, "You'll {choice.describe(action)}.")
  if not was_awaited { return }
  for other in @people {
    if other != name { @outboxes.tell(other, "{name} has chosen.") }
  }
}

fn Street.look(edit self, name: Str, now: MonotonicTime) {
  // A person is sent the screen for their own seat, and nobody else is sent it.
  claim if @evening is some(evening) and evening.is_choosing() {
    was_told(old @outboxes, @outboxes, name, screens.turn(evening, @seat_of(name), now))
  }

  claim every other: Text {
    other == name or @outboxes.of(other) == (old @outboxes).of(other)
  }

  screen = match @evening {
    none => copy screens.porch
    some(evening) if evening.is_choosing() => screens.turn(evening, @seat_of(name), now)
    some(evening) if evening.is_over() => screens.between_evenings(evening, now)
    some(_) => "The water's still running. You'll see the street when it settles."
  }

  @outboxes.tell(name, screen)
}

fn Street.open_evening(edit self, now: MonotonicTime) {
  if @evening?.week is some(week) { @outboxes.tell_everyone(screens.day_heading(week)) }
  @open_turn(now)
}

fn Street.open_turn(edit self, now: MonotonicTime) {
  for name in copy @people { @look(name, now) }
  remarks = (@evening else panic("a turn is in a game")).small_talk()
  for (name, remark) in remarks { @say(name, remark) }
}

// When `tick` next has something to do.
pub fn Street.due(self) -> MonotonicTime? { (try @evening).due() }

pub fn Street.tick(edit self, now: MonotonicTime) {
  // The game takes one step if that's due, and none sooner.
  claim Evening.advance.calls.size + Street.open_tomorrow.calls.size
    == if (old self).due() is some(due) and due <= now { 1 } else { 0 }

  // When a week's next evening is due it opens, with the same totals, unless every player has gone.
  claim if old @evening is some(was) and was.is_over() and was.due() <= now {
    if was.names.any(player => (old @people).has(player)) {
      @evening is some(next)
        and next.is_choosing()
        and next.game.turn == 1
        and next.week == was.week
    } else {
      @evening is none
    }
  }

  edit evening = @evening else return
  if now < evening.due() { return }
  if evening.is_over() { return @open_tomorrow(now) }

  match evening.advance(now) {
    :beat(text) => @outboxes.tell_everyone(text)
    :new_turn => @open_turn(now)
    :the_end => @end_evening(now)
  }
}

fn Street.end_evening(edit self, now: MonotonicTime) {
  evening = @evening else panic("an evening has just ended")
  @outboxes.tell_everyone(screens.results(evening.game, evening.names))
  if evening.week is some(week) {
    if not week.is_over() {
      @outboxes.tell_everyone(screens.between_evenings(evening, now))
      for name in copy @people { @tell_grudges(name) }
      return
    }

    @outboxes.tell_everyone(screens.week_results(week, evening.names))
  }

  @outboxes.tell_everyone(screens.porch)

  // The players go to the back of the line, behind anyone who came out while they played.
  @people = @people.sorted_by(person => evening.names.has(person))
  @end_game()
}

fn Street.tell_grudges(edit self, name: Str) {
  // A player is only told of their own fibs, and nobody else is sent anything.
  claim before Outboxes.tell(_, _, _) {
    (old self).seat_of(name) is some(seat)
      and last Evening.has_found_out(speaker: seat) returned true
  }

  claim every other: Text {
    other == name or @outboxes.of(other) == (old @outboxes).of(other)
  }

  speaker = @seat_of(name) else return
  evening = @evening else panic("a seat is in a game")
  for child, stand_in in evening.names {
    if evening.has_found_out(child, speaker) {
      @outboxes.tell(name, "{stand_in} whispers: {gossip.grudge}")
    }
  }
}

fn Street.open_tomorrow(edit self, now: MonotonicTime) {
  if @is_deserted() { return @call_off() }
  @evening = (@evening else panic("an evening is over")).tomorrow(now)
  @open_evening(now)
}

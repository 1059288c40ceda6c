// What each command does.
part of street

// Any line at all shows that a player is back, even one that's then refused.
pub fn Street.wake(edit self, visit: Visit) {
  claim if not (old @outboxes).is_current(visit) { identical(self, old self) }

  if not @outboxes.is_current(visit) { return }
  if @seat_of(visit.name) is some(child) and edit @evening is some(evening) { evening.wake(child) }
}

// The random numbers for a game. `seed` decides how it goes, and there's a knock for every seat,
// in case its player has none.
pub data Luck { seed: u64, knocks: List<Knock> } where knocks.size == game.max_children

// Only a command that starts a game needs `luck`.
pub fn Street.obey(edit self, visit: Visit, command: Command, now: MonotonicTime, luck: Luck?) {
  require if command is :start(_, _) { luck is not none }

  // Lines can still arrive from a connection whose visit is over, and they do nothing.
  spec is_current = (old @outboxes).is_current(visit)
  claim if not is_current { identical(self, old self) }

  // No command replaces a game or holds it up, unless it starts one when all the players have gone.
  claim if old @evening is some(was) {
    is_left = every player in was.names { not (old @people).has(player) }
    (is_left and command is :start(_, _))
      or (@evening is some(evening) and stands_still(was, evening))
  }

  // A command that's refused changes nothing in the game, so every choice stands.
  claim if fails { identical(@evening, old @evening) }

  // Only the start of a game changes any knock.
  claim if fails or command is not :start(_, _) { identical(@knocks, old @knocks) }

  // Only the two ends of a whisper are sent anything, whether or not it's refused.
  claim if command is :whisper(listener, _) {
    every other: Text {
      other == visit.name or other == listener or @outboxes.of(other) == (old @outboxes).of(other)
    }
  }

  // A whisper to another person reaches them, and the street keeps no record of it.
  claim if is_current and command is :whisper(listener, message) {
    if listener != visit.name and @people.has(listener) {
      succeeds
        and was_told(old @outboxes, @outboxes, listener, visit.name + " whispers: " + message)
        and identical(self, Street { ..old self, outboxes: @outboxes })
    }
  }

  // `who` changes nothing but what its asker is sent.
  claim if command is :who {
    succeeds and identical(self, Street { ..old self, outboxes: @outboxes }) and every other: Text {
      other == visit.name or @outboxes.of(other) == (old @outboxes).of(other)
    }
  }

  // Others are told that there was a choice, and not what it was.
  claim before Outboxes.tell(_, listener, line) {
    command is not :choose(_, _) or listener == visit.name or line == visit.name + " has chosen."
  }

  if not @outboxes.is_current(visit) { return }
  name = visit.name
  match command {
    :say(message) => @say(name, message)
    :whisper(listener, message) => @whisper(name, listener, message)
    :start(span, child_count) =>
      @start(name, span, child_count, now, luck else panic("a start comes with its luck"))
    :choose(verb, target) => @choose(name, verb, target)
    :look => @look(name, now)
    :who => @who(name)
    :help => @outboxes.tell(name, screens.help)
    :quit => @outboxes.tell(name, "Bye. Wipe your feet.")
  }
}

fn Street.say(edit self, name: Str, message: Str) {
  @outboxes.tell_everyone("{name} says: {message}")
}

fn Street.whisper(edit self, name: Str, listener: Str, message: Str) fails Refusal {
  if listener == name { fail Refusal { reason: "You mutter to yourself." } }

  echo = "You whisper to {listener}: {message}"
  if @people.has(listener) {
    @outboxes.tell(name, echo)
    @outboxes.tell(listener, "{name} whispers: {message}")
  } else if edit @evening is some(evening) and evening.seat_of(listener) is some(stand_in) {
    @outboxes.tell(name, echo)
    speaker = evening.seat_of(name)
      else fail Refusal { reason: "{listener} only whispers with players." }
    @outboxes.tell(name, "{listener} whispers: {evening.confide(speaker, stand_in, message)}")
  } else {
    fail Refusal { reason: "There's no {listener} here." }
  }
}

fn Street.who(edit self, name: Str) {
  // A person is shown the stand-ins as their own seat sees them.
  claim before screens.stand_ins(_, reader) { reader == (old self).seat_of(name) }

  var lines: List<Text> = [@roll_call()]
  if @evening is some(evening) { lines.append(screens.stand_ins(evening, @seat_of(name))) }
  @outboxes.tell(name, lines.join("\n"))
}

fn Street.start(
  edit self,
  name: Str,
  span: Span,
  child_count: Size,
  now: MonotonicTime,
  luck: Luck,
) {
  // It's refused, and changes nothing, exactly when a game has a player connected.
  claim fails == (old @evening is some(was) and was.names.any(player => (old @people).has(player)))
  claim if fails { identical(self, old self) }

  if @evening is not none {
    if not @is_deserted() { fail Refusal { reason: "A game is on already." } }
    @call_off(is_replaced: true)
  }

  players = copy @people.first_items(game.max_children)
  var rng = random.new(luck.seed)
  dealt = deal.new_game(max(child_count, players.size), edit rng)
  evening = Evening.new(players, dealt, @pace, rng, now, span)
  @outboxes.tell_everyone("{name} starts a {span.name}.\n{screens.line_up(evening)}")
  @evening = evening
  @give_knocks(players, luck.knocks)
  @open_evening(now)
}

fn Street.choose(edit self, name: Str, verb: Verb, target: Str?) fails Refusal {
  // The choice that's confirmed is the one that's now kept for the turn.
  claim if succeeds {
    @evening is some(evening)
      and @seat_of(name) is some(child)
      and evening.choices()[child] is some(action)
      and was_told(old @outboxes, @outboxes, name, "You'll " + choice.describe(action) + ".")
  }

  seat = @seat_of(name)
  edit evening = @evening else fail Refusal { reason: "There's no game yet. Type start." }
  child = seat else fail Refusal { reason: "You're only watching this game." }
  if evening.is_over() { fail Refusal { reason: "Wait for tomorrow." } }
  if not evening.is_choosing() { fail Refusal { reason: "Wait for the water to settle." } }
  if not evening.game.is_outside(child) { fail Refusal { reason: "You're indoors. Eat up." } }

  action = choice.action_for(evening.game, evening.names, child, verb, target)
  was_awaited = evening.is_awaited(child)
  evening.choose(child, action)
  @outboxes.tell(name, "You'll {choice.describe(action)}.")
  if not was_awaited { return }
  for other in @people {
    if other != name { @outboxes.tell(other, "{name} has chosen.") }
  }
}

fn Street.look(edit self, name: Str, now: MonotonicTime) {
  // A person is sent the screen for their own seat, and nobody else is sent it.
  claim if @evening is some(evening) and evening.is_choosing() {
    was_told(old @outboxes, @outboxes, name, screens.turn(evening, @seat_of(name), now))
  }

  claim every other: Text {
    other == name or @outboxes.of(other) == (old @outboxes).of(other)
  }

  screen = match @evening {
    none => copy screens.porch
    some(evening) if evening.is_choosing() => screens.turn(evening, @seat_of(name), now)
    some(evening) if evening.is_over() => screens.between_evenings(evening, now)
    some(_) => "The water's still running. You'll see the street when it settles."
  }

  @outboxes.tell(name, screen)
}

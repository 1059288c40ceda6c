// Who may come out or come back, and what happens when they go.
part of street

pub const max_people = 32

// Each newcomer may type a burst of lines, so reconnecting would be a way round the typing pace.
const arrival_pace = BucketLimit { n: 1, per: 1s, burst: max_people }

// Lets in a newcomer, or a player who's coming back.
pub fn Street.admit(edit self, greeting: Greeting, now: MonotonicTime) -> Visit fails Refusal {
  claim if succeeds {
    result.name == greeting.name and @outboxes.is_current(result)
  }

  // Nobody gets a name that's in use without its knock.
  spec has_knock = (old @knocks).get(greeting.name) is some(knock)
    and greeting.knock is some(typed)
    and knock.matches(typed)
  claim if succeeds and (old self).has_name(greeting.name) { has_knock }

  // With it, only the limit on arrivals can keep a player out.
  claim if has_knock and fails { Street.pace_arrival failed _ }

  // Someone who comes back while their connection looks open keeps their place in line.
  claim if (old @people).has(greeting.name) { @people == old @people }

  // A player is then waited for, unless they're indoors or their earlier choice still stands.
  spec seat = (old self).seat_of(greeting.name)
  claim if succeeds and seat is some(child) and old @evening is some(was) {
    @evening is some(evening)
      and evening.choices() == was.choices()
      and not evening.is_stand_in(child)
      and evening.is_awaited(child) == (was.game.is_outside(child) and was.choices()[child] is none)
  }

  // Someone who's refused disturbs nobody.
  claim if fails { identical(self, Street { ..old self, arrivals: @arrivals }) }

  match greeting.knock {
    some(typed) => @come_back(greeting.name, typed, now)
    none => @join(greeting.name, now)
  }
}

fn Street.pace_arrival(edit self, now: MonotonicTime) fails Refusal {
  if @arrivals.try_take(arrival_pace, now) is :wait(_) {
    fail Refusal { reason: "A lot of people have just come out. Try again in a second." }
  }
}

fn Street.join(edit self, name: Str, now: MonotonicTime) -> Visit fails Refusal {
  if @has_name(name) {
    fail Refusal { reason: "{name} is taken. Try another name, or type it with your knock." }
  }

  // A knock passes for a name, and a newcomer's name is announced to everyone.
  if @is_anyones_knock(name) {
    fail Refusal { reason: "Type your name first, and then your knock." }
  }

  if @people.size + @places_kept() >= max_people {
    fail Refusal { reason: "The street is full. Try again later." }
  }

  @pace_arrival(now)
  @outboxes.tell_everyone("{name} comes out.")
  @people.push(name)
  visit = @outboxes.open(name)
  @outboxes.tell(name, "Hello, {name}. {@roll_call()}")
  if @evening is not none {
    is_next = @people.count(person => @seat_of(person) is none) <= game.max_children
    prospect = if is_next { "play next" } else { "wait in line to play" }
    @outboxes.tell(name, "A game is on. You can watch, talk, and {prospect}.")
  }

  @look(name, now)
  visit
}

// If the player's old connection is still open, its visit ends here, and they never leave.
fn Street.come_back(edit self, name: Str, typed: Str, now: MonotonicTime) -> Visit fails Refusal {
  if not @is_knock_of(name, typed) {
    // Someone who types "Mary Ann" isn't knocking.
    if typed.size != knock_size and not @has_name(name) { fail command.not_a_name() }
    fail Refusal { reason: "That knock doesn't work." }
  }

  @pace_arrival(now)
  if @seat_of(name) is some(child) and edit @evening is some(evening) { evening.hand_back(child) }
  @outboxes.close(name)
  @outboxes.tell_everyone("{name} is back.")
  @people.push_unique(name)
  visit = @outboxes.open(name)
  @look(name, now)
  visit
}

pub fn Street.leave(edit self, visit: Visit) {
  claim if not (old @outboxes).is_current(visit) { identical(self, old self) }

  // The game goes on while any of its players is here, with a stand-in in the empty seat.
  claim if old @evening is some(was) and was.names.any(player => @people.has(player)) {
    @evening is not none
  }

  claim if (old @outboxes).is_current(visit) and (old self).seat_of(visit.name) is some(child) {
    if @evening is some(evening) { evening.is_stand_in(child) }
  }

  // A week goes on even without them.
  claim if old @evening is some(was) and was.week is not none { @evening is not none }

  // Nobody is kept waiting any longer because someone has gone.
  claim if (old self).due() is some(was) and @due() is some(due) { due <= was }

  if not @outboxes.is_current(visit) { return }
  name = visit.name
  @people.retain(person => person != name)
  forget_free_knocks(edit @knocks, @people, @evening)
  @outboxes.close(name)
  @outboxes.tell_everyone("{name} has gone.")

  is_last_player = @is_deserted()
  edit evening = @evening else return
  child = evening.seat_of(name) else return
  evening.hand_over(child)
  if evening.week is none and is_last_player {
    @call_off()
  } else if evening.game.is_outside(child) {
    @outboxes.tell_everyone("A stand-in takes over as {name}.")
  }
}

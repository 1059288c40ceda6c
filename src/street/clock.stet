// What the clock does: it opens each turn and each evening, tells the story, and ends the game.
part of street

// When `tick` next has something to do.
pub fn Street.due(self) -> MonotonicTime? { (try @evening).due() }

pub fn Street.tick(edit self, now: MonotonicTime) {
  // The game takes one step if that's due, and none sooner.
  claim Evening.advance.calls.size + Street.open_tomorrow.calls.size
    == if (old self).due() is some(due) and due <= now { 1 } else { 0 }

  // When a week's next evening is due it opens, with the same totals, unless every player has gone.
  claim if old @evening is some(was) and was.is_over() and was.due() <= now {
    if was.names.any(player => (old @people).has(player)) {
      @evening is some(next)
        and next.is_choosing()
        and next.game.turn == 1
        and next.week == was.week
    } else {
      @evening is none
    }
  }

  edit evening = @evening else return
  if now < evening.due() { return }
  if evening.is_over() { return @open_tomorrow(now) }

  match evening.advance(now) {
    :beat(text) => @outboxes.tell_everyone(text)
    :new_turn => @open_turn(now)
    :the_end => @end_evening(now)
  }
}

fn Street.open_evening(edit self, now: MonotonicTime) {
  if @evening?.week is some(week) { @outboxes.tell_everyone(screens.day_heading(week)) }
  @open_turn(now)
}

fn Street.open_turn(edit self, now: MonotonicTime) {
  for name in copy @people { @look(name, now) }
  remarks = (@evening else panic("a turn is in a game")).small_talk()
  for (name, remark) in remarks { @say(name, remark) }
}

fn Street.end_evening(edit self, now: MonotonicTime) {
  evening = @evening else panic("an evening has just ended")
  @outboxes.tell_everyone(screens.results(evening.game, evening.names))
  if evening.week is some(week) {
    if not week.is_over() {
      @outboxes.tell_everyone(screens.between_evenings(evening, now))
      for name in copy @people { @tell_grudges(name) }
      return
    }

    @outboxes.tell_everyone(screens.week_results(week, evening.names))
  }

  @outboxes.tell_everyone(screens.porch)

  // The players go to the back of the line, behind anyone who came out while they played.
  @people = @people.sorted_by(person => evening.names.has(person))
  @end_game()
}

fn Street.tell_grudges(edit self, name: Str) {
  // A player is only told of their own fibs, and nobody else is sent anything.
  claim before Outboxes.tell(_, _, _) {
    (old self).seat_of(name) is some(seat)
      and last Evening.has_found_out(speaker: seat) returned true
  }

  claim every other: Text {
    other == name or @outboxes.of(other) == (old @outboxes).of(other)
  }

  evening = @evening else return
  speaker = evening.seat_of(name) else return
  for child, stand_in in evening.names {
    if evening.has_found_out(child, speaker) {
      @outboxes.tell(name, "{stand_in} whispers: {gossip.grudge}")
    }
  }
}

fn Street.open_tomorrow(edit self, now: MonotonicTime) {
  if @is_deserted() { return @call_off() }
  @evening = (@evening else panic("an evening is over")).tomorrow(now)
  @open_evening(now)
}

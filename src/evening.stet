// One game as it's played out in time: who has each seat, their secret choices, and the clock.
import random { Rng }
import ./deal { Weather }
import ./game { Action, Game, News }
import ./gossip
import ./stand_in { StandIn }
import ./story { Story }
import ./week { Week }

const stand_in_names: List<Text> = [
  "Mo", "Pip", "Dot", "Gus", "Wren", "Otis", "Bea", "Ike", "Nell", "Rufus",
]

// `turn` is the longest that a turn waits for choices, and `pause` is the time between beats.
pub data Pace { turn: Duration, pause: Duration } where turn >= 0s and pause >= 0s

// A wait that's long enough to notice and type in, but doesn't drag: the one between a week's
// evenings, or for a turn that only daydreamers could choose in.
fn Pace.breather(self) -> Duration { max(@turn / 4, @pause) }

// What was started: a single game, or a week of them.
pub type Span = game | week

// A person who let the last turn go by, and has typed nothing since, is daydreaming.
type Player = person | daydreamer | stand_in(StandIn)

// `resting` is the stand-in that had the seat until its player came back.
data Seat { player: Player, choice: Action? = none, resting: StandIn? = none }

// The seat's stand-in, whether it's playing or resting.
spec fn Seat.stand_in(self) -> StandIn? {
  if @player is :stand_in(stand_in) { stand_in } else { @resting }
}

spec fn keeps_only_grudges(today: Seat, tomorrow: Seat, suppers: [Int]) -> Bool {
  was = today.stand_in() else return tomorrow.stand_in() is none
  tomorrow.stand_in() is some(next)
    and next.has_heard_nothing()
    and every speaker in 0..suppers.size {
      next.shuns(speaker)
        == any child, turn in suppers { was.heard_otherwise(speaker, child, turn) }
    }
}

// A stand-in that's resting takes its grudges along too, in case it's needed.
fn Seat.tomorrow(self, suppers: [Int], news: News, edit rng: Rng) -> Seat {
  claim keeps_only_grudges(self, result, suppers) and result.choice is none
  claim if result.resting is some(stand_in) { stand_in.overheard == news }
  claim match result.player {
    :person => @player is :person
    :daydreamer => @player is :daydreamer
    :stand_in(stand_in) => @player is :stand_in(_) and stand_in.overheard == news
  }

  var next = Seat { player: @player }
  if @player is :stand_in(stand_in) {
    next.player = :stand_in(stand_in.tomorrow(suppers, news, edit rng))
  } else if @resting is some(stand_in) {
    next.resting = stand_in.tomorrow(suppers, news, edit rng)
  }

  next
}

// `telling` has what's left to tell of the last turn. An evening is over once that's all been told
// and everyone is indoors.
type Phase = choosing | telling(beats: List<Text>) | over

pub type Evening {
  pub readonly game: Game,
  pub readonly names: List<Text>,
  pub readonly weather: Weather,
  // the week that this evening is part of, which counts it once it's over
  pub readonly week: Week?,
  seats: List<Seat>,
  phase: Phase,
  since: MonotonicTime,  // when the turn opened, the last beat was told, or the evening ended
  pace: Pace,
  first_shout: Size,
  rng: Rng,
}
  // Every name has a seat.
  claim @names.size <= @seats.size

  claim if @is_over() { @game.is_over() }

  // A stand-in has the news of its own seat.
  claim @seats.size == @game.child_count() and every child, seat in @seats {
    if seat.player is :stand_in(stand_in) { stand_in.overheard == @game.news(child) }
  }

  claim every child, seat in @seats {
    if seat.resting is some(stand_in) { stand_in.overheard == @game.news(child) }
  }

  // A seat keeps its name for the whole game.
  claim every method { @names == old @names }

  // A seat passes between a player and a stand-in only when that player goes or comes back.
  claim every method except [hand_over, hand_back] {
    every child in 0..@seats.size { @is_stand_in(child) == (old self).is_stand_in(child) }
  }

  // A choice that's kept can be played.
  claim every child, seat in @seats {
    if seat.choice is some(action) {
      @is_choosing() and @game.is_outside(child) and @game.allows(child, action)
    }
  }

  // Nothing that a player does can restart the clock, or change the game or the forecast.
  claim every method except [advance, play_turn] {
    @since == old @since
      and @pace == old @pace
      and @phase == old @phase
      and @weather == old @weather
      and identical(@game, old @game)
  }

  // Only the clock adds to a week's totals.
  claim every method except [advance] { @week == old @week }

  // A choice stands until it's changed or played, even if its player disconnects.
  claim every method except [choose, advance, play_turn] { @choices() == (old self).choices() }

// What each child has chosen so far this turn.
pub spec fn Evening.choices(self) -> [Action?] { @seats.map(seat => seat.choice) }

// The two evenings differ in nothing but secrets: supper times, choices, what stand-ins know, and
// the luck that's still to come.
pub spec fn look_alike(a: Evening, b: Evening) -> Bool {
  game.look_alike(a.game, b.game)
    and a.names == b.names
    and a.weather == b.weather
    and a.week == b.week
    and a.since == b.since
    and a.pace == b.pace
}

// Seats the people, and fills the other seats with stand-ins.
pub fn Evening.new(
  people: [Text],
  take dealt: Game,
  pace: Pace,
  take rng: Rng,
  now: MonotonicTime,
  span: Span = :game,
) -> Evening {
  require people.size <= dealt.child_count()
  claim people.size <= result.names.size <= dealt.child_count()
  claim every child, name in people {
    result.names[child] == name and not result.is_stand_in(child)
  }

  claim result.week == if span is :week { some(Week.new(dealt.child_count())) } else { none }

  child_count = dealt.child_count()
  free_names = stand_in_names.filter(name => not people.has(name))
  var names = copy people
  names.append(rng.sample(free_names, child_count - people.size))
  seats = List.filled_by(child_count, child => Seat {
    player: if child < people.size {
      :person
    } else {
      :stand_in(StandIn(dealt.news(child), edit rng))
    },
  })

  weather = deal.weather(edit rng)
  first_shout = rng.below(game.max_children)
  Evening {
    game: dealt,
    names,
    weather,
    week: if span is :week { Week.new(child_count) } else { none },
    seats,
    phase: :choosing,
    since: now,
    pace,
    first_shout,
    rng,
  }
}

// The week's next evening, which is dealt afresh for the same children.
pub fn Evening.tomorrow(self, now: MonotonicTime) -> Evening {
  require @is_over()
  claim result.week == @week and result.names == @names
  claim result.is_choosing() and result.game.turn == 1 and result.deadline() == now + @pace.turn
  claim result.seats.size == @seats.size and every child in 0..@seats.size {
    result.is_stand_in(child) == @is_stand_in(child)
      and result.is_daydreaming(child) == @is_daydreaming(child)
  }

  // Each stand-in starts by shunning just those who fibbed to it this evening.
  spec went_in = @game.suppers()
  claim every child, seat in result.seats { keeps_only_grudges(@seats[child], seat, went_in) }

  // So what `who` said between the evenings comes true.
  claim every child in 0..@seats.size {
    every speaker in 0..@seats.size { result.refuses(child, speaker) == @refuses(child, speaker) }
  }

  var rng = copy @rng
  dealt = deal.new_game(@seats.size, edit rng)
  suppers = @game.suppers()
  seats = List.filled_by(@seats.size, child => {
    @seats[child].tomorrow(suppers, dealt.news(child), edit rng)
  })

  weather = deal.weather(edit rng)
  first_shout = rng.below(game.max_children)
  Evening { ..self, game: dealt, weather, seats, phase: :choosing, since: now, first_shout, rng }
}

pub fn Evening.seat_of(self, name: Str) -> Size? { @names.find_where(each => each == name) }

pub fn Evening.is_choosing(self) -> Bool { @phase is :choosing }

pub fn Evening.is_over(self) -> Bool { @phase is :over }

pub fn Evening.is_stand_in(self, child: Size) -> Bool { @seats[child].player is :stand_in(_) }

pub fn Evening.is_daydreaming(self, child: Size) -> Bool { @seats[child].player is :daydreamer }

pub fn Evening.is_awaited(self, child: Size) -> Bool {
  @game.is_outside(child) and @seats[child].player is :person and @seats[child].choice is none
}

// A later choice in the same turn replaces an earlier one.
pub fn Evening.choose(edit self, child: Size, action: Action) {
  require @is_choosing() and @game.is_outside(child) and @game.allows(child, action)
  claim @choices() == (old self).choices().with_item_at(child, action)

  @seats[child].choice = action
}

pub fn Evening.wake(edit self, child: Size) {
  if @is_daydreaming(child) { @seats[child].player = :person }
}

// Gives a disconnected player's seat to a stand-in. It's the same one each time, or a fibber would
// be caught out by its changing story.
pub fn Evening.hand_over(edit self, child: Size) {
  claim @is_stand_in(child) and not @is_awaited(child)
  claim @due() <= (old self).due()

  stand_in = @seats[child].resting.take() else StandIn(@game.news(child), edit @rng)
  @seats[child].player = :stand_in(stand_in)
}

// Gives a seat back to its player.
pub fn Evening.hand_back(edit self, child: Size) {
  claim not @is_stand_in(child)
  claim @is_awaited(child) == (@game.is_outside(child) and @choices()[child] is none)

  if @seats[child].player is :stand_in(stand_in) { @seats[child].resting = stand_in }
  @seats[child].player = :person
}

// Whispers to a stand-in, and returns what it whispers back.
pub fn Evening.confide(edit self, speaker: Size, listener: Size, message: Str) -> Text {
  claim if (old self).is_over() { identical(self, old self) }

  // No other stand-in hears it, and this one knows who spoke.
  claim every child, seat in @seats { child == listener or identical(seat, (old @seats)[child]) }
  claim before StandIn.hear(_, who, _, _) { who == speaker }

  // It snubs just those whom `who` warns.
  claim if not @is_over() {
    (result == "I don't talk to fibbers.") == (old self).refuses(listener, speaker)
  }

  if @is_over() { return "Ask me tomorrow." }
  rumor = gossip.parse_rumor(message, @names, speaker, listener)
  edit player = @seats[listener].player
  if edit player is :stand_in(stand_in) {
    return gossip.reply(stand_in.hear(speaker, rumor, @game.turn), @names, speaker)
  }

  panic("only a stand-in is confided in")
}

// The results have shown the stand-in that's playing `child` that `speaker` fibbed to it.
pub fn Evening.has_found_out(self, child: Size, speaker: Size) -> Bool {
  claim if result { @game.is_over() and @is_stand_in(child) }

  @is_over()
    and @seats[child].player is :stand_in(stand_in)
    and stand_in.was_fibbed_to(speaker, @game.suppers())
}

// A stand-in is playing `child`, and won't talk to `speaker` now or, between evenings, tomorrow.
pub fn Evening.refuses(self, child: Size, speaker: Size) -> Bool {
  if @is_over() { return @has_found_out(child, speaker) }
  @seats[child].player is :stand_in(stand_in) and stand_in.refuses(speaker)
}

// What stand-ins say aloud as a turn opens, each with the speaker's name.
pub fn Evening.small_talk(self) -> List<(Text, Text)> {
  var remarks = List<(Text, Text)>()
  for child, name in @names {
    if not @is_stand_in(child) { continue }
    about = @names[@game.news(child).child]
    if gossip.offer(child, about, @game.turn) is some(offer) { remarks.push((name, offer)) }
  }

  remarks
}

// When the time for choosing runs out.
pub fn Evening.deadline(self) -> MonotonicTime { @since + @pace.turn }

// When `advance` should next be called or, once the evening is over, when the next one opens.
pub fn Evening.due(self) -> MonotonicTime {
  // Whatever the players do or don't do, the street waits no longer than this.
  claim result <= @since + max(@pace.turn, @pace.pause)

  claim match @phase {
    :choosing => result <= @deadline()
    :telling(_) => result == @since + @pace.pause
    :over => result == @since + max(@pace.turn / 4, @pace.pause)
  }

  // Someone who's paying attention gets the whole turn to choose.
  claim every child in 0..@seats.size {
    if @is_choosing() and @is_awaited(child) { result == @since + @pace.turn }
  }

  // Once nobody is awaited, the wait is short. Unless a daydreamer is outside and nobody has
  // chosen, it's just a pause.
  claim if @is_choosing() and not any child in 0..@seats.size { @is_awaited(child) } {
    is_slowed = @seats.all(seat => seat.choice is none)
      and any child, seat in @seats { @game.is_outside(child) and seat.player is :daydreamer }
    wait = if is_slowed { max(@pace.turn / 4, @pace.pause) } else { @pace.pause }
    result == min(@since + wait, @deadline())
  }

  if @is_over() { return @since + @pace.breather() }
  if not @is_choosing() { return @since + @pace.pause }
  if any child in 0..@seats.size { @is_awaited(child) } { return @deadline() }

  // If only daydreamers are left, the game slows down enough for them to come back to it.
  has_daydreamer = any child, seat in @seats {
    @game.is_outside(child) and seat.player is :daydreamer
  }

  is_slow = has_daydreamer and @seats.all(seat => seat.choice is none)
  delay = if is_slow { @pace.breather() } else { @pace.pause }
  min(@since + delay, @deadline())
}

// What the street should be shown next.
pub type Cue = beat(Text) | new_turn | the_end

// Plays the turn if children were choosing, and then tells its story a beat at a time.
pub fn Evening.advance(edit self, now: MonotonicTime) -> Cue {
  require not @is_over()
  claim @since == now and @pace == old @pace
  claim if (old self).is_choosing() { @game.turn == old @game.turn + 1 }
  claim if old @phase is :telling(was) {
    identical(@game, old @game) and match @phase {
      :telling(left) => not was.is_empty() and left == was[1..]
      :choosing => was.is_empty() and not @game.is_over()
      :over => was.is_empty() and @game.is_over()
    }
  }

  // The whole of a turn's story is told, in order.
  claim if (old self).is_choosing() { Story.beats returned _ }
  claim every Story.beats(_) returned story {
    result is :beat(first) and @phase is :telling(rest) and [first] + rest == story
  }

  claim if old @phase is :telling(was) and not was.is_empty() { result == :beat(was[0]) }
  claim (result is :the_end) == @is_over()

  // The rain that falls is the rain that was forecast while the children were choosing.
  claim if (old self).is_choosing() {
    @game.gutter.rain_per_stop == old @game.gutter.rain_per_stop + (old @weather).cups
  }

  // What's played is each child's latest choice, and a person who made none packs.
  claim before Game.play(_, actions, _) {
    every child, seat in old @seats {
      if (old @game).is_outside(child) {
        match seat.choice {
          some(action) => actions[child] == action
          none => seat.player is :stand_in(_) or actions[child] == :pack
        }
      }
    }
  }

  // A stand-in chooses for its own seat, and is told nothing more as it does.
  claim before StandIn.choose(stand_in, _, me, _, _) {
    (old @seats)[me].player is :stand_in(seated) and identical(stand_in, seated)
  }

  // A player who let a turn go by isn't waited for in the next, and one who chose still is.
  claim every child, seat in old @seats {
    if (old self).is_choosing() and (old @game).is_outside(child) and @game.is_outside(child) {
      @is_awaited(child) == (seat.player is :person and seat.choice is not none)
    }
  }

  // No choice is carried over to another turn.
  claim every seat in @seats { seat.choice is none }

  // An evening's scores are added to the week once, as it ends.
  claim match old @week {
    some(was) if @is_over() => @week is some(counted) and week.adds_scores(was, counted, @game)
    else => @week == old @week
  }

  @since = now
  var beats = if @phase is :telling(left) { left } else { @play_turn() }
  if beats.is_empty() and @game.is_over() {
    @phase = :over
    if edit @week is some(this_week) { this_week.add_evening(@game) }
    return :the_end
  }

  if beats.is_empty() {
    @phase = :choosing
    @weather = deal.weather(edit @rng)
    return :new_turn
  }

  beat = beats.remove(0)
  @phase = :telling(beats)
  :beat(beat)
}

// A person who hasn't chosen packs.
fn Evening.play_turn(edit self) -> List<Text> {
  claim @game.turn == old @game.turn + 1

  var actions = List.filled(@seats.size, Action.pack)
  for child in 0..@seats.size {
    if not @game.is_outside(child) { continue }
    if @seats[child].choice.take() is some(action) {
      actions[child] = action
    } else if @seats[child].player is :stand_in(stand_in) {
      actions[child] = stand_in.choose(@game, child, @weather.cups, edit @rng)
    } else {
      @seats[child].player = :daydreamer
    }
  }

  was = copy @game

  // allow(slow-guard): it checks at most eight actions, once a turn. `stet prove` shows that it
  // can't fail, but `play` keeps it for the tests and builds that prove nothing.
  report = @game.play(actions, @weather.cups)
  Story { names: @names, was, now: @game, report, first_shout: @first_shout }.beats()
}

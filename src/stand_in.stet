// The children that the server plays. They see only what a player would: the board, their own
// overheard news, and what they're whispered.
import random { Rng }
import ./dam { Care, Dam, Flow }
import ./deal
import ./game { Action, Game, News }

// A gain of fewer cups than this isn't worth a turn.
const worthwhile_cups = 4

// What one player has said of one child's supper. Two different times can't both be true, so
// there's no need to keep them.
type Tale = turn(Int) | changing

pub type StandIn {
  pub readonly overheard: News,
  story: News,                             // what it tells others, which is a lie for a fibber
  rumors: Map<Size, Int> = Map(),          // the supper turn that it was last told for each child
  not_talking_to: Set<Size> = Set(),       // yesterday's fibbers, and any it called liars today
  tales: Map<(Size, Size), Tale> = Map(),  // by who spoke, and then whom it was about
}

// Not everyone that it shuns has lied. A fibber shuns those who told it the truth that evening.
pub spec fn StandIn.shuns(self, speaker: Size) -> Bool { @not_talking_to.has(speaker) }

// This evening, `speaker` has given it a time other than `turn` for that child's supper.
pub spec fn StandIn.heard_otherwise(self, speaker: Size, child: Size, turn: Int) -> Bool {
  match @tales.get((speaker, child)) {
    none => false
    some(:turn(told)) => told != turn
    some(:changing) => true
  }
}

pub spec fn StandIn.has_heard_nothing(self) -> Bool { @tales.is_empty() }

// One stand-in in three is a fibber, and sticks to its story.
pub fn StandIn.new(overheard: News, edit rng: Rng) -> StandIn {
  claim result.has_heard_nothing() and every speaker: Size { not result.shuns(speaker) }

  error = if rng.below(3) == 0 { rng.between(1, 2) } else { 0 }
  is_early = rng.below(2) == 0 and overheard.turn - error >= deal.first_supper_turn
  turn = if is_early { overheard.turn - error } else { overheard.turn + error }
  StandIn { overheard, story: News { ..overheard, turn } }
}

pub fn StandIn.refuses(self, speaker: Size) -> Bool { @not_talking_to.has(speaker) }

pub type Answer = trades(News) | wants_news | spots_lie | sulks

// A stand-in trades news for news, and calls anything that contradicts its story a lie. It then
// won't trade with that child again that evening.
pub fn StandIn.hear(edit self, speaker: Size, rumor: News?, turn: Int) -> Answer {
  // It ignores a child that it shuns, and nobody else.
  claim (result is :sulks) == (old self).shuns(speaker)
  claim if result is :sulks { identical(self, old self) }

  // A whisper that gives no time isn't traded for, called a lie or remembered.
  claim if rumor is none { result is :wants_news | :sulks and identical(self, old self) }

  // It remembers just the times that it traded for or called a lie, and who gave them.
  claim every who: Size, child: Size, truth: Int {
    is_told_now = result is :trades(_) | :spots_lie
      and who == speaker
      and rumor is some(news)
      and news.child == child
      and news.turn != truth
    @heard_otherwise(who, child, truth)
      == ((old self).heard_otherwise(who, child, truth) or is_told_now)
  }

  if @refuses(speaker) { return :sulks }
  told = rumor else return :wants_news
  if told.turn < turn { return :wants_news }

  tale = Tale.turn(told.turn)
  is_consistent = (@tales.get((speaker, told.child)) else tale) == tale
  @tales[(speaker, told.child)] = if is_consistent { tale } else { :changing }
  if told.child == @story.child and told != @story {
    @not_talking_to.add(speaker)
    return :spots_lie
  }

  @rumors[told.child] = told.turn
  :trades(@story)
}

// `suppers` has the turn on which each child really went in.
pub fn StandIn.was_fibbed_to(self, speaker: Size, suppers: [Int]) -> Bool {
  claim result == any child, turn in suppers { @heard_otherwise(speaker, child, turn) }

  any child, turn in suppers {
    @tales.get((speaker, child)) is some(tale) and tale != :turn(turn)
  }
}

// The same child on the next evening, who remembers nothing but who fibbed on this one.
pub fn StandIn.tomorrow(self, suppers: [Int], overheard: News, edit rng: Rng) -> StandIn {
  claim result.has_heard_nothing()
  claim every speaker in 0..suppers.size {
    result.shuns(speaker) == @was_fibbed_to(speaker, suppers)
  }

  var next = StandIn(overheard, edit rng)
  for speaker in 0..suppers.size {
    if @was_fibbed_to(speaker, suppers) { next.not_talking_to.add(speaker) }
  }

  next
}

// No whispers can tell a fibber from an honest child with the same story. The two give the same
// answer, and are still alike for the next whisper.
pub fn sticks_to_its_story(
  a: StandIn,
  b: StandIn,
  speaker: Size,
  rumor: News?,
  turn: Int,
) -> ProofOnly<Bool> {
  claim result

  var after_a = copy a, after_b = copy b
  (from_a, from_b) = (after_a.hear(speaker, rumor, turn), after_b.hear(speaker, rumor, turn))
  proof_only(if talk_alike(a, b) { from_a == from_b and talk_alike(after_a, after_b) })
}

spec fn talk_alike(a: StandIn, b: StandIn) -> Bool {
  a.story == b.story and a.not_talking_to == b.not_talking_to
}

// Its own news comes before any rumor, even its own fib whispered back.
fn StandIn.expects_shout(self, child: Size, turn: Int) -> Bool {
  if child == @overheard.child { @overheard.turn == turn } else { @rumors.get(child) == turn }
}

pub fn StandIn.choose(self, game: Game, me: Size, rain: Size, edit rng: Rng) -> Action {
  require game.is_outside(me)
  claim game.allows(me, result)

  here = game.stop_of(me)
  mine = game.gutter.dams[here]
  room = mine.capacity() - mine.water - rain
  is_last_turn = @expects_shout(me, game.turn)

  if not is_last_turn and @better_stop(game, me, rain) is some(stop) { return :move(stop) }
  if is_surge_due(game, here, rain) { return :pack }

  if here > 0 {
    prize = min(game.gutter.dams[here - 1].water / 2, room)
    if prize > 0 and is_last_turn { return :poke(here - 1) }
    if prize >= worthwhile_cups and rng.below(3) > 0 { return :poke(here - 1) }
  }

  if is_last_turn or mine.loose >= 2 { return :pack }
  dams = game.gutter.dams
  muddy = [here - 1, here + 1].filter(stop => {
    dams.get(stop) is some(dam) and dam.wall + dam.loose > 0
  })

  :scoop(muddy.max_by(stop => dams[stop].loose + rng.below(3)) else return :pack)
}

// A stand-in makes the same choice whatever the supper times are, its own among them. So all that
// it knows of them is what it was given: its own news, and what it has been whispered.
pub fn StandIn.plays_blind(
  self,
  a: Game,
  b: Game,
  me: Size,
  rain: Size,
  rng: Rng,
) -> ProofOnly<Bool> {
  claim result

  var rng_a = copy rng, rng_b = copy rng
  (in_a, in_b) = (@choose(a, me, rain, edit rng_a), @choose(b, me, rain, edit rng_b))
  proof_only(if game.look_alike(a, b) { in_a == in_b and identical(rng_a, rng_b) })
}

// Returns the best stop that should be free by the end of the turn, if it's clearly better than
// this child's own.
fn StandIn.better_stop(self, game: Game, me: Size, rain: Size) -> Size? {
  dams = game.gutter.dams
  var best: Size? = none, to_beat = worth(dams[game.stop_of(me)]) + 2 * worthwhile_cups
  for stop, dam in dams {
    is_available = match game.keeper_of(stop) {
      some(child) => child != me and @expects_shout(child, game.turn)
      none => not is_about_to_burst(dam, rain)
    }

    if is_available and worth(dam) > to_beat {
      best = stop
      to_beat = worth(dam)
    }
  }

  best
}

fn worth(dam: Dam) -> Int { dam.water + dam.wall + dam.loose / 2 }

fn is_about_to_burst(abandoned: Dam, rain: Size) -> Bool {
  abandoned.pass(rain, Flow {}, Care { keeper: :nobody }).outcome is :burst
}

// Looks uphill as far as the next child.
fn is_surge_due(game: Game, here: Size, rain: Size) -> Bool {
  for stop in reverse 0..here {
    if game.keeper_of(stop) is not none { return false }
    if is_about_to_burst(game.gutter.dams[stop], rain) { return true }
  }

  false
}

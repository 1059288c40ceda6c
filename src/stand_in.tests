import ./fixtures { game_on }
import ./gutter { Gutter }

const bob_goes_on_7 = News { child: 1, turn: 7 }

fn honest(overheard: News) -> StandIn { StandIn { overheard, story: overheard } }

test "a stand-in trades news for news, until it catches a lie" {
  var mo = honest(bob_goes_on_7)
  expect mo.hear(2, none, 3) == :wants_news
  expect mo.hear(2, News { child: 0, turn: 2 }, 3) == :wants_news
  expect mo.hear(2, News { child: 0, turn: 8 }, 3) == :trades(bob_goes_on_7)
  expect mo.hear(2, News { child: 1, turn: 6 }, 3) == :spots_lie
  expect mo.hear(2, bob_goes_on_7, 3) == :sulks
  expect mo.hear(1, News { child: 0, turn: 8 }, 3) == :trades(bob_goes_on_7)
}

test "a fibber doesn't fall for its own fib" {
  fib = News { child: 1, turn: 8 }
  var mo = StandIn { overheard: bob_goes_on_7, story: fib }
  expect mo.hear(2, fib, 3) == :trades(fib)
  expect mo.expects_shout(1, 7) and not mo.expects_shout(1, 8)
}

test "about a third of stand-ins fib" {
  var rng = random.new(1)
  stories = List.filled_by(300, _ => StandIn.new(bob_goes_on_7, edit rng).story)
  expect 70 <= stories.count(story => story != bob_goes_on_7) <= 130
}

test "a fib is about the same child, is off by a turn or two, and could be true" (seed: u64) {
  var rng = random.new(seed)
  truth = News { child: 1, turn: each(7..=10) }
  story = StandIn.new(truth, edit rng).story
  expect story.child == 1 and story.turn >= 7 and (story.turn - truth.turn).abs() <= 2
}

test "a stand-in that's told that it's about to go in grabs what water it can" {
  var dealt = game_on(Gutter.new([5, 5], 0), [0, 1], [9, 9])
  _ = dealt.play([:pack, :pack], 2)
  var mo = honest(dealt.news(1)), rng = random.new(1)
  expect mo.choose(dealt, 1, 1, edit rng) == :scoop(0)
  _ = mo.hear(0, News { child: 1, turn: 2 }, 2)
  expect mo.choose(dealt, 1, 1, edit rng) == :poke(0)
}

test "a lie sends a stand-in running for a dam that isn't free" {
  dealt = game_on(Gutter.new([2, 2, 20], 2), [0, 1, 2], [9, 9, 9])
  var mo = honest(dealt.news(0)), rng = random.new(1)
  expect mo.choose(dealt, 0, 1, edit rng) == :pack
  _ = mo.hear(1, News { child: 2, turn: 1 }, 1)
  expect mo.choose(dealt, 0, 1, edit rng) == :move(2)
}

test "a stand-in doesn't scoop where there's no mud" {
  dealt = game_on(Gutter.new([2, 0, 2], 0), [0, 2], [9, 9])
  var rng = random.new(1)
  expect honest(dealt.news(0)).choose(dealt, 0, 1, edit rng) == :pack
}

data Tally { games: Int = 0, turns: Int = 0, fortunes: Int = 0, ruins: Int = 0, moves: Int = 0 }

// Plays a game among stand-ins. `Game.play` panics if one of them chooses what isn't allowed.
fn Tally.add_game(edit self, count: Size, edit rng: Rng) {
  var played = deal.new_game(count, edit rng)
  stand_ins = List.filled_by(count, child => StandIn.new(played.news(child), edit rng))
  @games += 1
  while not played.is_over() {
    rain = deal.weather(edit rng).cups
    was = copy played
    actions = List.filled_by(count, child => {
      if was.is_outside(child) {
        stand_ins[child].choose(was, child, rain, edit rng)
      } else {
        :pack
      }
    })

    report = played.play(actions, rain)
    @turns += 1
    @moves += report.trips.count(trip => trip.arrival is :arrived)
    for stop, passage in report.passages {
      if not passage.inflow.is_surge or was.keeper_of(stop) is none { continue }
      if passage.outcome is :held { @fortunes += 1 } else { @ruins += 1 }
    }
  }
}

test "games are short, and have both fortunes and ruins" {
  count = each(3..=8)
  var tally = Tally {}, rng = random.new(count)
  for _ in 0..200 { tally.add_game(count, edit rng) }
  expect 9 * tally.games <= tally.turns <= 14 * tally.games
  expect tally.fortunes >= tally.games and tally.ruins >= tally.games / 5
  expect tally.moves >= tally.games / 5
}

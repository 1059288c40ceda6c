import ./fixtures { game_on }

// Children stand at stops 0, 1 and 3 of five, each behind a wall of 4, with 2 loose mud.
fn game_with_suppers(turns: [Int]) -> Game {
  game_on(Gutter.new([4, 4, 0, 4, 0], 2), [0, 1, 3], turns)
}

// That game, as if everyone had gone in with those scores.
pub fn ended_with(game: Game, scores: [Size]) -> Game {
  children = List.filled_by(scores.size, i => Child { ..game.children[i], score: scores[i] })
  last_supper = game.secrets.map(secret => secret.supper_turn).max() else panic("nobody played")
  Game { ..game, children, turn: last_supper + 1 }
}

fn Game.stops(self) -> List<Size> { @children.map(child => child.stop) }

test "a child is called in when the news said, and keeps that score" {
  var game = game_with_suppers([9, 2, 9])
  expect game.news(0) == News { child: 1, turn: 2 }
  expect game.play([:pack, :pack, :pack], 3).called_in == []
  expect game.play([:pack, :pack, :pack], 3).called_in == [1]
  expect game.score(1) == 6

  // The dam that's left goes on filling and starts to slump, and its owner can't act.
  expect game.play([:pack, :poke(0), :pack], 3).deeds.size == 2
  expect game.gutter.dams[1] == dam.Dam { wall: 5, loose: 1, water: 9 }
  expect game.score(1) == 6
}

test "a poke brings the neighbor's water down, in time to be scored" {
  var game = game_with_suppers([9, 2, 9])
  _ = game.play([:pack, :pack, :pack], 6)
  _ = game.play([:scoop(1), :poke(0), :pack], 0)
  expect game.gutter.dams[0].water == 3
  expect game.score(1) == 9
}

test "a child can move to a dam in the very turn that its keeper is called in, and no sooner" {
  var game = game_with_suppers([9, 2, 9])
  expect game.play([:pack, :pack, :move(1)], 1).trips[0].arrival == :occupied
  expect game.play([:pack, :pack, :move(1)], 1).trips[0].arrival == :arrived
  expect game.keeper_of(1) == 2
}

test "a child who's called in while moving scores the old dam" {
  var game = game_with_suppers([1, 9, 9])
  expect game.play([:move(4), :pack, :pack], 2).trips == []
  expect game.score(0) == 2
}

test "the nearest child wins a race for a stop, and a tie leaves both where they were" {
  var game = game_with_suppers([9, 9, 9])
  _ = game.play([:pack, :move(2), :move(2)], 1)
  expect game.stops() == [0, 1, 3]
  _ = game.play([:move(2), :pack, :move(2)], 1)
  expect game.stops() == [0, 1, 2]
}

test "neighbors who scoop from each other come off alike" {
  var game = game_with_suppers([9, 9, 9])
  _ = game.play([:scoop(1), :scoop(0), :pack], 0)
  expect game.gutter.dams[each(0, 1)] == dam.Dam { wall: 3, loose: 3, water: 0 }
}

test "hands only reach next door" {
  game = game_with_suppers([9, 9, 9])
  expect game.allows(2, each(:scoop(2), :scoop(4), :poke(2), :poke(3), :poke(4), :move(0)))
  expect not game.allows(2, each(:scoop(3), :scoop(1), :poke(1), :move(3), :move(5)))
}

test "two pokes make one hole" {
  var game = game_with_suppers([9, 9, 9])
  _ = game.play([:pack, :pack, :pack], 8)
  _ = game.play([:poke(1), :poke(1), :pack], 0)
  expect game.gutter.dams[1].water == 4
}

test "of two children who scoop one stop, the uphill one goes first" {
  var game = game_with_suppers([9, 9, 9])
  deeds = game.play([:pack, :scoop(2), :scoop(2)], 0).deeds
  expect deeds[1..].map(deed => (deed.child, deed.handfuls)) == [(1, 2), (2, 0)]
}

test "a child who's called in while running doesn't keep anyone else from that stop" {
  var game = game_with_suppers([9, 1, 9])
  _ = game.play([:move(2), :move(2), :pack], 1)
  expect game.keeper_of(2) == 0
}

test "a stop that another child is only moving away from isn't free" {
  var game = game_with_suppers([9, 9, 9])
  _ = game.play([:move(1), :move(2), :pack], 1)
  expect game.stops() == [0, 2, 3]
}

test "a puddle whose wall is scooped away runs off to the next dam, and not as a surge" {
  var game = game_on(Gutter.new([2, 9, 9], 0), [1, 2], [9, 9])
  _ = game.play([:pack, :pack], 4)
  passage = game.play([:scoop(0), :pack], 0).passages[0]
  expect passage.outflow == dam.Flow { water: 4 }
  expect game.gutter.dams[1].water == 8
}

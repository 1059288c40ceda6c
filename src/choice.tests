import ./gutter { Gutter }

// Ann is at Hydrant, Bob at Bakery and Cy at Oak, which is the last stop.
fn aim(child: Size, verb: Verb, target: Str) -> Action {
  children: List<game.Child> = [
    game.Child { stop: 0, supper_turn: 9, overheard: 1 },
    game.Child { stop: 1, supper_turn: 9, overheard: 2 },
    game.Child { stop: 3, supper_turn: 9, overheard: 0 },
  ]
  action_for(
    Game.new(Gutter.new([3, 3, 3, 3], 1), children),
    ["Ann", "Bob", "Cy"],
    child,
    verb,
    target,
  )
}

expect aim(1, :poke, each("up", "hydrant", "ann")) == :poke(0)
expect aim(1, :poke, "mine") == :poke(1)
expect aim(1, :scoop, "down") == :scoop(2)
expect aim(0, :move, "cy") == :move(3)

expect aim(0, :poke, each("up", "cy", "")) fails Refusal { .. }
expect aim(2, :scoop, each("down", "mine")) fails Refusal { .. }
expect aim(0, :move, each("hydrant", "laundry", "nowhere")) fails Refusal { .. }

import ./fixtures { game_on }
import ./gutter { Gutter }

// Ann is at Hydrant, Bob at Bakery and Cy at Oak, which is the last stop.
fn aim(child: Size, verb: Verb, target: Str) -> Action {
  dealt = game_on(Gutter.new([3, 3, 3, 3], 1), [0, 1, 3], [9, 9, 9])
  action_for(dealt, ["Ann", "Bob", "Cy"], child, verb, target)
}

expect aim(1, :poke, each("up", "hydrant", "ann")) == :poke(0)
expect aim(1, :poke, "mine") == :poke(1)
expect aim(1, :scoop, "down") == :scoop(2)
expect aim(0, :move, "cy") == :move(3)

expect aim(0, :poke, each("up", "cy", "")) fails Refusal { .. }
expect aim(2, :scoop, each("down", "mine")) fails Refusal { .. }
expect aim(0, :move, each("hydrant", "laundry", "nowhere")) fails Refusal { .. }

// Turns a typed choice such as `poke up` into an action, and an action back into words.
import ./board { stop_names }
import ./command { Refusal, Verb }
import ./game { Action, Game }

// A target is up, down, mine, a stop's name, or the name of a child who's outside.
pub fn action_for(game: Game, names: [Text], child: Size, verb: Verb, target: Str?) -> Action {
  claim if succeeds { game.allows(child, result) }

  action: Action = match verb {
    :pack => :pack
    :scoop => :scoop(find_stop(game, names, child, target))
    :poke => :poke(find_stop(game, names, child, target))
    :move => :move(find_stop(game, names, child, target))
  }

  if game.allows(child, action) { return action }
  fail Refusal {
    reason: match verb {
      :pack => panic("packing is always allowed")
      :scoop => "You can only scoop next door: scoop up, or scoop down."
      :poke => "You can't reach that far: poke up, poke down, or poke mine."
      :move => "You're there already."
    },
  }
}

fn find_stop(game: Game, names: [Text], child: Size, target: Str?) -> Size {
  here = game.stop_of(child)
  stops = stop_names[..game.gutter.dams.size]
  word = target else fail nowhere()
  match word {
    "up" if here == 0 => fail Refusal { reason: "You're at the top of the street." }
    "up" => here - 1
    "down" if here == stops.size - 1 => fail Refusal { reason: "There's only the drain below you." }
    "down" => here + 1
    "mine" => here
    else => {
      if stops.find_where(name => name.lower_ascii() == word) is some(stop) { return stop }
      if names.find_where(name => name.lower_ascii() == word) is some(other)
          and game.is_outside(other) {
        return game.stop_of(other)
      }

      fail nowhere()
    }
  }
}

fn nowhere() -> Refusal {
  Refusal { reason: "Where? Say up, down, or a stop such as {stop_names[0]}." }
}

pub fn describe(action: Action) -> Text {
  match action {
    :pack => "pack your wall"
    :scoop(stop) => "scoop mud from {stop_names[stop]}"
    :poke(stop) => "poke a hole at {stop_names[stop]}"
    :move(stop) => "move to {stop_names[stop]}, if it's free when the turn ends"
  }
}

// Draws the gutter as a transit line, in plain ASCII.
import ./dam { Dam }
import ./game { Game }

pub const stop_names: List<Text> = [
  "Hydrant", "Bakery", "Mailbox", "Oak", "Laundry", "Chapel", "Library", "Depot", "Fence", "Corner",
]

const cups_per_mark = 2
const max_marks = 24

// `names` has each child's name, and `reader` is the child who'll see this, if any.
pub fn draw(game: Game, names: [Text], reader: Size?) -> Text {
  var lines: List<Text> = [row(" ", "stop", "keeper", "puddle", "wall", "loose", "")]
  for stop, dam in game.gutter.dams {
    keeper = game.keeper_of(stop)
    marker = if keeper is none { "o" } else if keeper == reader { "@" } else { "O" }
    label = match keeper {
      some(child) => if child == reader { "{names[child]} (you)" } else { names[child] }
      none => if dam.wall > 0 { "(slumping)" } else { "" }
    }

    puddle = if dam.wall > 0 { "{dam.water}/{dam.capacity()}" } else { "-" }
    lines.push(
      row(marker, stop_names[stop], label, puddle, "{dam.wall}", "{dam.loose}", picture(dam))
    )
    lines.push("  |")
  }

  lines.push("  V Drain    {accounts(game)}")
  lines.join("\n")
}

fn row(marker: Str, stop: Str, keeper: Str, puddle: Str, wall: Str, loose: Str, art: Str) -> Text {
  figures = "{puddle.pad_start(7)} {wall.pad_start(4)} {loose.pad_start(5)}"
  "  {marker} {stop.pad_end(8)} {keeper.pad_end(16)} {figures}  {art}".trim_end()
}

// Shows the water, the room that's left, and the wall. A very large dam is drawn to a smaller
// scale.
fn picture(dam: Dam) -> Text {
  scale = max(cups_per_mark, max(dam.capacity(), dam.water).ceil_div(max_marks))
  water = dam.water.ceil_div(scale)
  room = max(dam.capacity().ceil_div(scale) - water, 0)
  "~".repeat(water) + ".".repeat(room) + "#".repeat(min(dam.wall.ceil_div(3), 4))
}

fn accounts(game: Game) -> Text {
  gutter = game.gutter
  rain = (gutter.rain_per_stop * gutter.dams.size).with_noun("cup", "cups")
  held = gutter.dams.sum(dam => dam.water)
  "{rain} of rain = {held} in puddles + {gutter.drained_water} down the drain"
}

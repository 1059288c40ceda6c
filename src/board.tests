import ./fixtures { game_on }
import ./gutter { Gutter }

expect stop_names.size == game.max_children + 2

test "the board shows every puddle and wall" {
  var shown = game_on(Gutter.new([5, 3, 0, 1], 1), [1, 3], [9, 9])
  _ = shown.play([:pack, :pack], 5)
  expect draw(shown, ["Ann", "Bob"], 0).lines() == [
    "    stop     keeper            puddle wall loose",
    "  o Hydrant  (slumping)          5/16    4     2  ~~~.....##",
    "  |",
    "  @ Bakery   Ann (you)           5/16    4     0  ~~~.....##",
    "  |",
    "  o Mailbox                         -    0     1",
    "  |",
    "  O Oak      Bob                  8/8    2     0  ~~~~#",
    "  |",
    "  V Drain    20 cups of rain = 18 in puddles + 2 down the drain",
  ]
}

test "a picture fits on an 80-column line" (wall: u8, water: u8) {
  expect row("O", "", "", "", "", "", picture(Dam { wall, loose: 0, water })).size <= 80
}

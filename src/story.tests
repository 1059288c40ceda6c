import ./dam { Dam }
import ./fixtures { game_on }
import ./gutter { Gutter }

// Ann is at Mailbox and goes in on turn 2, and Bob is at Oak.
fn tell(walls: [Size], turns: [(List<game.Action>, Size)]) -> List<Text> {
  var now = game_on(Gutter.new(walls, 1), [2, 3], [2, 9]), beats = List<Text>()
  for (actions, rain) in turns {
    was = copy now
    report = now.play(actions, rain)
    beats = Story { names: ["Ann", "Bob"], was, now, report, first_shout: 0 }.beats()
  }

  beats.join("\n").trim().lines().map(line => copy line)
}

test "a surge is announced stop by stop, and brings ruin and a fortune" {
  expect tell([2, 0, 1, 4], [([:pack, :pack], 6)]) == [
    "-- The rain comes down. --",
    "Ann packs 1 mud onto the wall.",
    "Bob packs 1 mud onto the wall.",
    "CRACK! At Hydrant, the abandoned dam gives way!",
    ">>> Now departing Hydrant, with 6 cups and 1 mud. Next stop, Bakery.",
    ">>> Running express through Bakery. Stand back from the curb.",
    ">>> Now arriving at Mailbox: 12 cups, for Ann's dam...",
    "    IT HOLDS! The puddle goes from 0 to 12 cups, and 1 mud washes up.",
    ">>> This surge terminates here. It spills 6 cups.",
  ]

  expect tell([2, 0, 1, 1], [([:move(0), :move(2)], 6)])[4..] == [
    ">>> Now arriving at Mailbox: 12 cups, for Ann's dam...",
    "    SWEPT AWAY!",
    "1 mud is left behind at Mailbox.",
    ">>> Now departing Mailbox, with 18 cups and 1 mud. Next stop, Oak.",
    ">>> Now arriving at Oak: 18 cups, for Bob's dam...",
    "    SWEPT AWAY!",
    "1 mud is left behind at Oak.",
    ">>> Now departing Oak, with 24 cups and 1 mud. Next stop, the Drain.",
    ">>> This is the Drain, the end of the line. All change, please. Glug.",
    "Ann runs to Hydrant, and takes over.",
    "Bob runs to Mailbox, finds it still taken, and trudges back.",
  ]
}

test "a poke, a scoop and a shout are told" {
  lines = tell([9, 9, 4, 4], [([:pack, :pack], 4), ([:scoop(1), :poke(2)], 1)])
  expect lines[1..4] == [
    "Ann scoops 3 mud from Bakery.",
    "Bob pokes a hole in Ann's dam at Mailbox.",
    "The hole at Mailbox lets out 2 cups.",
  ]
  expect lines.last() == "*** Ann goes in with 3 cups."
}

test "water that a hole lets out isn't told again as a surge's spill" {
  lines = tell([9, 3, 9, 9], [([:pack, :pack], 4), ([:poke(2), :pack], 1)])
  expect lines[3..] == [
    "The hole at Mailbox lets out 2 cups.",
    "CRACK! At Bakery, the abandoned dam gives way!",
    ">>> Now departing Bakery, with 5 cups and 1 mud. Next stop, Mailbox.",
    ">>> Now arriving at Mailbox: 5 cups, for Ann's dam...",
    "    IT HOLDS! The puddle goes from 4 to 8 cups, and 1 mud washes up.",
    ">>> This surge terminates here.",
    "*** A screen door bangs. \"ANN! SUPPER!\"",
    "*** Ann goes in with 8 cups.",
  ]
}

test "a puddle that runs off when its wall is scooped away is told" {
  expect tell([9, 9, 2, 9], [([:pack, :pack], 8), ([:pack, :scoop(2)], 1)])[2..4] == [
    "Bob scoops 3 mud from Mailbox, under Ann's nose.",
    "With no wall left, Mailbox loses its puddle of 8 cups.",
  ]
}

test "a poke that does nothing, and a race that's lost, are told as they were" {
  expect tell([9, 0, 9, 9], [([:pack, :poke(2)], 1)])[2..]
    == ["Bob pokes Ann's dam, but the hole is plugged."]
  expect tell([9, 0, 9, 9], [([:poke(1), :pack], 1)])[2..] == ["Ann pokes about at Bakery."]
  expect tell([9, 0, 9, 9], [([:move(1), :move(1)], 1)])[1..] == [
    "Ann runs to Bakery, and takes over.",
    "Bob runs to Bakery, but so does somebody else, and has to go back.",
  ]
}

const bare = Dam { wall: 0, loose: 0, water: 0 }

// Hydrant is abandoned, with a wall of 3 and 12 cups, and Ann pokes it from Bakery. Returns what's
// told, and what's left at Hydrant.
fn poke_hydrant(rain: Size) -> (Text, Dam) {
  dams = [Dam { wall: 3, loose: 0, water: 12 }, Dam { ..bare, wall: 9 }, Dam { ..bare, wall: 9 }]
  was = game_on(gutter.with_dams(dams), [1, 2], [9, 9])
  var now = copy was
  report = now.play([:poke(0), :pack], rain)
  beats = Story { names: ["Ann", "Bob"], was, now, report, first_shout: 0 }.beats()
  (beats.join("\n"), now.gutter.dams[0])
}

test "a hole's water is told by itself where the dam holds" {
  (story, hydrant) = poke_hydrant(2)
  expect story.contains("The hole at Hydrant lets out 6 cups.")
  expect hydrant.wall == 2 and hydrant.water == 8
}

test "a hole's water is just part of the surge where the dam bursts" {
  (story, _) = poke_hydrant(3)
  expect story.contains("CRACK! At Hydrant, the abandoned dam gives way!")
  expect story.contains(">>> Now departing Hydrant, with 15 cups and 2 mud. Next stop, Bakery.")
  expect not story.contains("lets out")
}

// In 2 cups of rain, Bakery bursts with a wall of 6 and 20 cups, and Bob packs at Oak. Ann is at
// Mailbox, or indoors if she has no action. Returns what's told from the surge's departure on.
fn surge_past(mailbox: Dam, ann: game.Action?) -> List<Text> {
  (bakery, oak) = (Dam { wall: 7, loose: 0, water: 20 }, Dam { wall: 8, loose: 0, water: 4 })
  suppers = [if ann is none { 1 } else { 9 }, 9]
  var now = game_on(gutter.with_dams([bare, bakery, mailbox, oak]), [2, 3], suppers)
  _ = now.play([:poke(3), :pack], 0)  // In this dry turn, Bakery slumps and Ann may be called in.

  was = copy now
  report = now.play([ann else :pack, :pack], 2)
  beats = Story { names: ["Ann", "Bob"], was, now, report, first_shout: 0 }.beats()
  (beats.join("\n").cut_text("gives way!\n").1 else "").lines().map(line => copy line)
}

test "the mud that a surge leaves with a child who has no wall is told" {
  expect surge_past(Dam { ..bare, loose: each(0, 4) }, :poke(2)) == [
    ">>> Now departing Bakery, with 24 cups and 5 mud. Next stop, Mailbox.",
    ">>> Running express through Mailbox. Stand back from the curb.",
    "5 mud is left behind at Mailbox.",
    ">>> Now arriving at Oak: 26 cups, for Bob's dam...",
    "    IT HOLDS! The puddle goes from 4 to 32 cups, and 0 mud washes up.",
    ">>> This surge terminates here.",
  ]
}

test "mud that's caught on a wall which then bursts isn't left behind" {
  expect surge_past(Dam { wall: 2, loose: 0, water: 8 }, :pack)[2..5] == [
    "    SWEPT AWAY!",
    "2 mud is left behind at Mailbox.",
    ">>> Now departing Mailbox, with 34 cups and 5 mud. Next stop, Oak.",
  ]
}

test "mud that slumped or was scooped isn't said to be left behind" {
  ann: game.Action? = each(none, some(:scoop(3)))
  expect surge_past(Dam { wall: 3, loose: 2, water: 4 }, ann)[2..4]
    == ["    SWEPT AWAY!", "5 mud is left behind at Mailbox."]
}

test "nothing is left behind at a stop with no wall or child" {
  expect surge_past(bare, none)[1..4] == [
    ">>> Running express through Mailbox. Stand back from the curb.",
    ">>> Now arriving at Oak: 26 cups, for Bob's dam...",
    "    IT HOLDS! The puddle goes from 4 to 32 cups, and 5 mud washes up.",
  ]
}

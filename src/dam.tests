const full = Dam { wall: 4, loose: 1, water: 16 }
const surge = Flow { water: 10, mud: 3, is_surge: true }

test "a tended dam spills up to half as much again, and bursts past that" {
  spilled = full.pass(8, Flow {}, Care { keeper: :busy })
  expect spilled.after == full and spilled.outflow == Flow { water: 8 }

  broken = full.pass(9, Flow {}, Care { keeper: :busy })
  expect broken.after == Dam { wall: 0, loose: 1, water: 0 }
  expect broken.outflow == Flow { water: 25, mud: 4, is_surge: true }
}

test "an abandoned dam keeps filling, slumps, and bursts at the first overflow" {
  first = Dam { wall: 4, loose: 0, water: 5 }.pass(2, Flow {}, Care { keeper: :nobody })
  expect first.after == Dam { wall: 3, loose: 1, water: 7 }

  second = first.after.pass(2, Flow {}, Care { keeper: :nobody })
  expect second.outcome == :burst
  expect second.outflow == Flow { water: 9, mud: 2, is_surge: true }
}

test "one surge is a fortune for a child who's packing, and ruin for one who isn't" {
  caught = full.pass(2, surge, Care { keeper: :packing })
  expect caught.after == Dam { wall: 7, loose: 1, water: 28 } and caught.outflow == Flow {}

  ruined = full.pass(2, surge, Care { keeper: :busy })
  expect ruined.after == Dam { wall: 0, loose: 4, water: 0 }
}

test "a child who's packing catches only a few handfuls, and the rest lands loose" {
  caught = full.pass(0, Flow { ..surge, mud: 10 }, Care { keeper: :packing })
  expect caught.after == Dam { wall: 7, loose: 8, water: 26 }
}

test "a hole lets out half the puddle, unless its keeper is packing" {
  expect full.pass(0, Flow {}, Care { keeper: :busy, is_poked: true }).after.water == 8
  expect full.pass(0, Flow {}, Care { keeper: :packing, is_poked: true }).after.water == 16
}

test "a surge runs through a stop with no wall, and leaves its mud if a child is there" {
  bare = Dam { wall: 0, loose: 1, water: 0 }
  expect bare.pass(1, surge, Care { keeper: :nobody }).outflow == Flow { ..surge, water: 11 }
  expect bare.pass(1, surge, Care { keeper: :busy }).outflow == Flow { water: 11, is_surge: true }
}

test "a hole's half is rounded up, and is taken before the rain" {
  passage = Dam { ..full, water: 5 }.pass(4, Flow {}, Care { keeper: :busy, is_poked: true })
  expect (passage.leaked, passage.after.water) == (3, 6)
}

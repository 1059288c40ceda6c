fn kept_by(keepers: [dam.Keeper]) -> List<Care> { keepers.map(keeper => Care { keeper }) }

test "packing moves loose mud onto the wall, a few handfuls at a time" {
  var gutter = Gutter.new([1], 6)
  expect gutter.pack(0) == 4
  expect gutter.pack(0) == 2
  expect gutter.pack(0) == 0
  expect gutter.dams == [Dam { wall: 7, loose: 0, water: 0 }]
}

test "a scoop takes loose mud first, and then the wall" {
  var gutter = Gutter.new([3, 3], 1)
  expect gutter.scoop(0, 1) == 3
  expect gutter.dams == [Dam { wall: 1, loose: 0, water: 0 }, Dam { wall: 3, loose: 4, water: 0 }]
  expect gutter.scoop(0, 1) == 1
}

test "a broken dam washes past an empty stop, and enriches the next dam" {
  var gutter = Gutter.new([2, 0, 6], 0)
  passages = gutter.run(5, kept_by([:nobody, :nobody, :busy]))
  expect passages.map(passage => passage.outcome) == [:burst, :ran_through, :held]
  expect gutter.dams[2] == Dam { wall: 6, loose: 1, water: 15 }
  expect gutter.drained_water == 0
}

test "a surge can take out every dam, and end in the drain" {
  var gutter = Gutter.new([1, 1, 2], 0)
  _ = gutter.run(5, kept_by([:nobody, :busy, :busy]))
  expect gutter.dams.all(dam => dam.wall == 0 and dam.water == 0)
  expect (gutter.drained_water, gutter.drained_mud) == (15, 2)
}

// A gutter in mid-game. Whatever rain isn't in these dams has gone down the drain.
pub fn with_dams(dams: [Dam]) -> Gutter {
  (water, mud) = (dams.sum(dam => dam.water), dams.sum(dam => dam.wall + dam.loose))
  drained_water = water * (dams.size - 1)
  Gutter { dams, rain_per_stop: water, drained_water, drained_mud: 0, original_mud: mud }
}

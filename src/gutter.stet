// The whole gutter, and its accounts of water and mud. Stop 0 is at the top of the hill, and the
// last stop empties into the drain.
import ./dam { Care, Dam, Flow, Passage }

pub const handfuls_per_pack = 4
pub const handfuls_per_scoop = 3

pub type Gutter {
  pub readonly dams: List<Dam>,
  pub readonly rain_per_stop: Size,  // Rain falls evenly, so this is all that any one stop has had.
  pub readonly drained_water: Size,
  pub readonly drained_mud: Size,
  pub readonly original_mud: Size,
}
  // Every drop is accounted for.
  claim water_in(@dams) + @drained_water == @rain_per_stop * @dams.size

  // Mud is never created or lost.
  claim mud_in(@dams) + @drained_mud == @original_mud
  claim every method {
    @original_mud == old @original_mud and @dams.size == old @dams.size
  }

  claim every method { only_flowed_down(old self, self) }

spec fn water_in(dams: [Dam]) -> Int { dams.sum(dam => dam.water) }

spec fn mud_in(dams: [Dam]) -> Int { dams.sum(dam => dam.mud()) }

// Wherever you draw a line across the gutter, the stops above it gained nothing but their own rain.
pub spec fn only_flowed_down(was: Gutter, now: Gutter) -> Bool {
  rain = now.rain_per_stop - was.rain_per_stop
  now.dams.size == was.dams.size and rain >= 0 and every line in 0..=was.dams.size {
    water_in(now.dams[..line]) <= water_in(was.dams[..line]) + rain * line
  }
}

// What leaves the stop above this one. Nothing runs in at the top of the hill, and what runs to the
// stop after the last goes down the drain.
pub spec fn flow_to(passages: [Passage], stop: Int) -> Flow {
  if 0 < stop <= passages.size { passages[stop - 1].outflow } else { Flow {} }
}

// The passages are a true account of the water that took `was` to `now`: what leaves each stop is
// what reaches the next, and each puddle changes by just its rain and what ran in and out.
pub spec fn runs_stop_to_stop(was: Gutter, now: Gutter, passages: [Passage]) -> Bool {
  rain = now.rain_per_stop - was.rain_per_stop
  drained = flow_to(passages, passages.size)
  passages.size == was.dams.size
    and passages.size == now.dams.size
    and now.drained_water == was.drained_water + drained.water
    and now.drained_mud == was.drained_mud + drained.mud
    and every stop, passage in passages {
      passage.inflow == flow_to(passages, stop)
        and passage.after == now.dams[stop]
        and passage.after.water + passage.outflow.water
          == was.dams[stop].water + rain + passage.inflow.water
    }
}

// A burst sends its wall off in a surge. A surge runs on, with all its mud, past a stop that has
// neither a wall nor a child. Any other stop keeps the mud unless it bursts too.
pub spec fn washes_down(passage: Passage, has_child: Bool) -> Bool {
  Passage { inflow, outflow, after, .. } = passage
  match passage.outcome {
    :burst => after.wall == 0 and after.water == 0 and outflow.is_surge and outflow.mud > 0
    :held => outflow.mud == 0 and not outflow.is_surge and passage.leaked <= outflow.water
    :ran_through => after.wall == 0
      and outflow.is_surge == inflow.is_surge
      and outflow.mud == if has_child { 0 } else { inflow.mud }
  }
}

// All the mud that a surge brings to a stop and carries on from has either landed there or left
// with it. Only a child can catch any on a wall that then bursts.
pub spec fn lands_or_leaves(passage: Passage, has_child: Bool) -> Bool {
  carried_on = passage.inflow.mud - passage.landed
  match passage.outcome {
    :burst => 0 <= carried_on <= passage.outflow.mud
      and carried_on <= if has_child { dam.handfuls_per_catch } else { 0 }
    :ran_through => carried_on == passage.outflow.mud
    :held => true
  }
}

// A dry gutter, in which every stop has the same amount of loose mud.
pub fn Gutter.new(walls: [Size], loose: Size) -> Gutter {
  claim result.dams.size == walls.size

  dams = walls.map(wall => Dam { wall, loose, water: 0 })
  original_mud = dams.sum(dam => dam.wall + dam.loose)
  Gutter { dams, rain_per_stop: 0, drained_water: 0, drained_mud: 0, original_mud }
}

// Presses a stop's loose mud onto its wall, and returns how much.
pub fn Gutter.pack(edit self, stop: Size) -> Size {
  claim @rain_per_stop == old @rain_per_stop

  dam = @dams[stop]
  handfuls = min(dam.loose, handfuls_per_pack)
  @dams[stop] = Dam { ..dam, wall: dam.wall + handfuls, loose: dam.loose - handfuls }
  handfuls
}

// Carries mud from one stop to another, and returns how much. Once the loose mud has run out, it
// comes off the wall. `in_hand` is loose mud at `from` that can't be taken.
pub fn Gutter.scoop(edit self, from: Size, to: Size, in_hand: Size = 0) -> Size {
  require in_hand <= @dams[from].loose
  claim @rain_per_stop == old @rain_per_stop

  source = @dams[from]
  loose = min(source.loose - in_hand, handfuls_per_scoop)
  wall = min(source.wall, handfuls_per_scoop - loose)
  @dams[from] = Dam { ..source, wall: source.wall - wall, loose: source.loose - loose }
  @dams[to].loose += loose + wall
  loose + wall
}

// Rains on every stop and lets the water run, from the top down. Returns what happened at each.
pub fn Gutter.run(edit self, rain: Size, care: [Care]) -> List<Passage> {
  require care.size == @dams.size
  claim @rain_per_stop == old @rain_per_stop + rain
  claim runs_stop_to_stop(old self, self, result)
  claim every stop, passage in result {
    was = (old @dams)[stop]
    @dams[stop].mud() + passage.outflow.mud == was.mud() + passage.inflow.mud
      and washes_down(passage, care[stop].keeper is not :nobody)
      and lands_or_leaves(passage, care[stop].keeper is not :nobody)
      // A wall stands unless it bursts.
      and (was.wall == 0 or passage.outcome is :burst or @dams[stop].wall > 0)
  }

  var dams = List<Dam>(), passages = List<Passage>(), flow = Flow {}
  for stop, dam in @dams {
    invariant dams.size == stop and passages.size == stop and flow == flow_to(passages, stop)
    invariant every i, passage in passages {
      passage == @dams[i].pass(rain, flow_to(passages, i), care[i]) and passage.after == dams[i]
    }

    invariant water_in(dams) + flow.water == water_in(@dams[..stop]) + rain * stop
    invariant mud_in(dams) + flow.mud == mud_in(@dams[..stop])
    invariant every line in 0..=stop {
      water_in(dams[..line]) <= water_in(@dams[..line]) + rain * line
    }

    passage = dam.pass(rain, flow, care[stop])
    flow = passage.outflow
    dams.push(passage.after)
    passages.push(passage)
  }

  @dams = dams
  @rain_per_stop += rain
  @drained_water += flow.water
  @drained_mud += flow.mud
  passages
}

// Tells what happened in a turn, as a list of beats with a pause after each.
import ./board { stop_names }
import ./dam { Passage }
import ./game { Deed, Game, Report, Trip }
import ./gutter { flow_to, runs_stop_to_stop }

// `was` and `now` are the game before and after the turn. `first_shout` is the same all
// game, so that each child's family has a shout of its own.
pub data Story { names: List<Text>, was: Game, now: Game, report: Report, first_shout: Size }

pub fn Story.beats(self) -> List<Text> {
  proved require runs_stop_to_stop(@was.gutter, @now.gutter, @report.passages)
  claim not result.is_empty()

  // Every stop's announcements are made, and `announcements` claims that they're true.
  claim every stop, _ in @report.passages {
    every beat in @announcements(stop) { result.has(beat) }
  }

  var opening = @report.deeds.map(deed => @deed(deed))
  for stop, passage in @report.passages { opening.append(@trickles(stop, passage)) }

  var beats: List<Text> = ["\n-- The rain comes down. --\n{opening.join("\n")}".trim_end()]
  for stop in 0..@report.passages.size { beats.append(@announcements(stop)) }
  for child in @report.called_in { beats.push(@calling_in(child)) }
  for trip in @report.trips { beats.push(@trip(trip)) }
  beats
}

// A story tells nothing of the suppers that are still to come.
pub proof fn keeps_secrets(a: Story, b: Story) {
  require runs_stop_to_stop(a.was.gutter, a.now.gutter, a.report.passages)
  require game.look_alike(a.was, b.was) and game.look_alike(a.now, b.now)
  require a.names == b.names and a.report == b.report and a.first_shout == b.first_shout

  claim a.beats() == b.beats()
}

pub fn cups(count: Int) -> Text {
  claim result.starts_with(decimal_with_commas(count) + " cup")

  count.with_noun("cup", "cups")
}

fn Story.dam_at(self, stop: Size) -> Text {
  match @was.keeper_of(stop) {
    some(child) => "{@names[child]}'s dam"
    none => "the abandoned dam"
  }
}

fn Story.deed(self, deed: Deed) -> Text {
  name = @names[deed.child]
  match deed.action {
    :pack if deed.handfuls == 0 => "{name} stands guard, with no loose mud to pack."
    :pack => "{name} packs {deed.handfuls} mud onto the wall."
    :scoop(from) if deed.handfuls == 0 => "{name} finds no mud to scoop at {stop_names[from]}."
    :scoop(from) => {
      victim = @was.keeper_of(from).map(child => ", under {@names[child]}'s nose") else ""
      "{name} scoops {deed.handfuls} mud from {stop_names[from]}{victim}."
    }
    :poke(stop) if stop == deed.stop => "{name} pokes a hole at home, to ease the strain."
    :poke(stop) if @was.gutter.dams[stop].wall == 0 => "{name} pokes about at {stop_names[stop]}."
    :poke(stop) if @is_packed(stop) => "{name} pokes {@dam_at(stop)}, but the hole is plugged."
    :poke(stop) => "{name} pokes a hole in {@dam_at(stop)} at {stop_names[stop]}."
    :move(_) => panic("a move is reported as a trip")
  }
}

fn Story.is_packed(self, stop: Size) -> Bool {
  @report.deeds.any(deed => deed.stop == stop and deed.action is :pack)
}

// What went over the top of a dam that held, and not through a hole.
fn spill_of(passage: Passage) -> Int { passage.outflow.water - passage.leaked }

// The water that left a dam without a burst, apart from what spills where a surge ends.
fn Story.trickles(self, stop: Size, passage: Passage) -> List<Text> {
  var lines = List<Text>()
  if passage.leaked > 0 {
    lines.push("The hole at {stop_names[stop]} lets out {cups(passage.leaked)}.")
  }

  puddle = @was.gutter.dams[stop].water
  if passage.outcome is :ran_through and puddle > 0 {
    lines.push("With no wall left, {stop_names[stop]} loses its puddle of {cups(puddle)}.")
  }

  spilled = spill_of(passage)
  if passage.outcome is :held and not passage.inflow.is_surge and spilled > 0 {
    lines.push("{stop_names[stop]} brims over, and spills {cups(spilled)}.")
  }

  lines
}

spec fn tells(beats: [Text], words: [u8]) -> Bool {
  any beat in beats { beat.contains(words) }
}

// A surge's arrival is a beat of its own, so that there's a pause before the dam's fate is known.
fn Story.announcements(self, stop: Size) -> List<Text> {
  proved require runs_stop_to_stop(@was.gutter, @now.gutter, @report.passages)

  spec name = stop_names[stop]
  spec outcome = @report.passages[stop].outcome
  spec arriving = flow_to(@report.passages, stop)
  spec leaving = flow_to(@report.passages, stop + 1)

  // A surge is announced at each stop that it reaches, with the water that left the one above.
  claim if arriving.is_surge {
    if outcome is :ran_through {
      tells(result, "express through {name}.")
    } else {
      tells(result, "arriving at {name}: {cups(arriving.water)},")
    }
  }

  // A burst is announced with the water and the mud that reach the next stop.
  claim if outcome is :burst {
    tells(result, "departing {name}, with {cups(leaving.water)} and {leaving.mud} mud.")
  }

  // Where a surge carries on, the mud that it brought and that landed there is told.
  spec landed = @report.passages[stop].landed
  claim if arriving.is_surge and outcome is not :held and landed > 0 {
    tells(result, "\n{landed} mud is left behind at {name}.")
  }

  // Where a surge ends, the real puddle is told, and so is the mud that came from above.
  claim if arriving.is_surge and outcome is :held {
    (was, now) = (@was.gutter.dams[stop].water, @now.gutter.dams[stop].water)
    tells(result, "from {was} to {cups(now)}, and {arriving.mud} mud washes up.")
  }

  // What runs on from there is told as a spill, apart from what a hole let out.
  claim if arriving.is_surge and outcome is :held {
    spill = leaving.water - @report.passages[stop].leaked
    spill <= 0 or tells(result, "It spills {cups(spill)}.")
  }

  // There are no false alarms.
  claim result.is_empty() or arriving.is_surge or leaving.is_surge or outcome is :burst

  passage = @report.passages[stop]
  place = stop_names[stop]
  var beats = List<Text>()
  if passage.inflow.is_surge and passage.outcome is :ran_through {
    express = ">>> Running express through {place}. Stand back from the curb."
    beats.push(express + left_behind(stop, passage))
  } else if passage.inflow.is_surge {
    beats.push(">>> Now arriving at {place}: {cups(passage.inflow.water)}, for {@dam_at(stop)}...")
    beats.push(@fate(stop, passage))
  } else if passage.outcome is :burst {
    beats.push("CRACK! At {place}, {@dam_at(stop)} gives way!\n{@departure(stop, passage)}")
  }

  if passage.outflow.is_surge and stop == @report.passages.size - 1 {
    beats.push(">>> This is the Drain, the end of the line. All change, please. Glug.")
  }

  beats
}

// A further line for the beat in which a surge passes a stop, if any of its mud stays there.
fn left_behind(stop: Size, passage: Passage) -> Text {
  if passage.landed == 0 { return "" }
  "\n{passage.landed} mud is left behind at {stop_names[stop]}."
}

fn Story.fate(self, stop: Size, passage: Passage) -> Text {
  if passage.outcome is :burst {
    return "    SWEPT AWAY!{left_behind(stop, passage)}\n{@departure(stop, passage)}"
  }

  change = "from {@was.gutter.dams[stop].water} to {cups(passage.after.water)}"
  spilled = spill_of(passage)
  spill = if spilled > 0 { " It spills {cups(spilled)}." } else { "" }
  "    IT HOLDS! The puddle goes {change}, and {passage.inflow.mud} mud washes up.\n"
    + ">>> This surge terminates here.{spill}"
}

fn Story.departure(self, stop: Size, passage: Passage) -> Text {
  (place, water, mud) = (stop_names[stop], cups(passage.outflow.water), passage.outflow.mud)
  next = if stop + 1 < @report.passages.size { stop_names[stop + 1] } else { "the Drain" }
  ">>> Now departing {place}, with {water} and {mud} mud. Next stop, {next}."
}

fn Story.calling_in(self, child: Size) -> Text {
  name = @names[child]
  loud = name.upper_ascii()
  shouts: List<Text> = [
    "A screen door bangs. \"{loud}! SUPPER!\"",
    "A window goes up. \"{loud}! It's on the TABLE!\"",
    "A porch light comes on. \"{loud}! I'm counting to THREE!\"",
    "A spoon bangs on a pot. \"{loud}! Are those your SCHOOL shoes?\"",
    "From far up the street: \"{loud}{loud.last_bytes(1).repeat(5)}! It's getting COLD!\"",
    "A big sister leans over the gate. \"{name}, you are in SO much trouble.\"",
    "Somebody's dad whistles through two fingers. \"{loud}! Fish sticks!\"",
    "A grandmother appears, arms folded. \"{name}. Now.\"",
  ]
  score = @now.score(child) else panic("a child who was called in has a score")
  ending = if score == 0 { "nothing but wet socks" } else { cups(score) }
  "*** {shouts[(@first_shout + child) % shouts.size]}\n*** {name} goes in with {ending}."
}

fn Story.trip(self, trip: Trip) -> Text {
  run = "{@names[trip.child]} runs to {stop_names[trip.to]}"
  match trip.arrival {
    :arrived => "{run}, and takes over."
    :occupied => "{run}, finds it still taken, and trudges back."
    :beaten => "{run}, but so does somebody else, and has to go back."
  }
}

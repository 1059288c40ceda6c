// What a turn's rain and runoff do to one stop of the gutter. Water is counted in cups, and mud in
// handfuls.

pub const cups_per_handful = 4
pub const handfuls_per_catch = 3

// `loose` is mud that's lying about and holds nothing back. A stop with no wall has no dam.
pub data Dam { wall: Size, loose: Size, water: Size }

pub type Keeper = nobody | busy | packing

// How a dam is being treated this turn.
pub data Care { keeper: Keeper, is_poked: Bool = false }

// What runs from one stop to the next.
pub data Flow { water: Size = 0, mud: Size = 0, is_surge: Bool = false }

pub type Outcome = held | burst | ran_through

pub data Passage {
  inflow: Flow,
  outflow: Flow,
  after: Dam,
  outcome: Outcome,
  leaked: Size = 0,  // what a hole let out of a dam that held, and 0 for any other outcome
  landed: Size = 0,  // the part of the inflow's mud that stayed here loose
}

pub spec fn Dam.mud(self) -> Int { @wall + @loose }

pub fn Dam.capacity(self) -> Int { @wall * cups_per_handful }

// A child can guide half as much again over the top. An abandoned dam goes at the first overflow.
pub fn Dam.breaking_point(self, keeper: Keeper) -> Int {
  if keeper is :nobody { @capacity() } else { @capacity() + @capacity() / 2 }
}

pub fn Dam.pass(self, rain: Size, inflow: Flow, care: Care) -> Passage {
  claim result.inflow == inflow
  claim result.after.water + result.outflow.water == @water + rain + inflow.water
  claim result.after.wall + result.after.loose + result.outflow.mud == @wall + @loose + inflow.mud

  // Nothing is held back without a wall to hold it.
  claim result.after.water <= result.after.wall * cups_per_handful

  // A broken dam's whole wall washes down, and mud only gets past a dam by breaking it.
  claim if result.outcome is :burst { result.after.wall == 0 and result.outflow.mud >= @wall - 1 }
  claim if @wall > 0 and result.outcome is not :burst { result.outflow.mud == 0 }

  // What landed is all that the loose mud gained, apart from what slumped off an abandoned wall.
  spec slumped = if care.keeper is :nobody and @wall > 1 { 1 } else { 0 }
  claim result.after.loose == @loose + slumped + result.landed

  if @wall == 0 and care.keeper is :nobody {
    outflow = Flow { ..inflow, water: @water + rain + inflow.water }
    return Passage { inflow, outflow, after: Dam { ..self, water: 0 }, outcome: :ran_through }
  }

  leaked = if care.is_poked and care.keeper is not :packing { @water.ceil_div(2) } else { 0 }
  water = @water - leaked + rain + inflow.water
  (dam, landed) = @after_settling(inflow.mud, care.keeper)
  if water <= dam.breaking_point(care.keeper) {
    kept = min(water, dam.capacity())
    outflow = Flow { water: water - kept + leaked }
    after = Dam { ..dam, water: kept }
    return Passage { inflow, outflow, after, outcome: :held, leaked, landed }
  }

  has_wall = dam.wall > 0
  Passage {
    inflow,
    outflow: Flow { water: water + leaked, mud: dam.wall, is_surge: has_wall or inflow.is_surge },
    after: Dam { wall: 0, loose: dam.loose, water: 0 },
    outcome: if has_wall { :burst } else { :ran_through },
    landed,
  }
}

// A child who's packing catches some of the arriving mud and slaps it straight on the wall. An
// abandoned wall slumps, but keeps its last handful until the water takes it. Also returns how
// much of the arriving mud landed loose.
fn Dam.after_settling(self, mud: Size, keeper: Keeper) -> (Dam, Size) {
  match keeper {
    :packing => {
      caught = min(mud, handfuls_per_catch)
      (Dam { ..self, wall: @wall + caught, loose: @loose + mud - caught }, mud - caught)
    }
    :nobody if @wall > 1 => (Dam { ..self, wall: @wall - 1, loose: @loose + mud + 1 }, mud)
    :nobody | :busy => (Dam { ..self, loose: @loose + mud }, mud)
  }
}

// The rules of a turn. Supper times are private to this module, and `news` is the only way to learn
// one before its shout.
import ./dam { Care, Passage }
import ./gutter { Gutter, flow_to, lands_or_leaves, runs_stop_to_stop, washes_down }

pub const min_children = 3
pub const max_children = 8

// Each case but `pack` names a stop.
pub type Action = pack | scoop(Size) | poke(Size) | move(Size)

// What anyone can see of a child. Children are known by their position in the game's list.
data Child { stop: Size, score: Size? = none }

fn Child.is_at(self, stop: Size) -> Bool { @score is none and @stop == stop }

// When a child will be called in, and which child's supper they overheard about.
pub data Secret { supper_turn: Int, overheard: Size }

// That child is called in at the end of that turn.
pub data News { child: Size, turn: Int }

// What a child did with their hands. `handfuls` is the mud that it shifted.
pub data Deed { child: Size, stop: Size, action: Action, handfuls: Size }

pub type Arrival = arrived | occupied | beaten
pub data Trip { child: Size, to: Size, arrival: Arrival }

// All that happened in a turn, in order. None of it is secret.
pub data Report {
  deeds: List<Deed>,
  passages: List<Passage>,
  called_in: List<Size>,
  trips: List<Trip>,
}

// The secrets have a field of their own, so that a proof can tell which code never reads them.
pub type Game {
  pub readonly gutter: Gutter,
  pub readonly turn: Int,
  children: List<Child>,
  secrets: List<Secret>,
}
  claim is_in_order(@children, @secrets, @gutter.dams.size, @turn)

  // Supper times never change, so news stays true.
  claim every method { @secrets == old @secrets }

fn is_in_order(children: [Child], secrets: [Secret], stop_count: Size, turn: Int) -> Bool {
  secrets.size == children.size
    and every i, child in children {
      child.stop < stop_count
        // Everyone has overheard about somebody else.
        and secrets[i].overheard < children.size
        and secrets[i].overheard != i
        // A child stays out until exactly their supper turn.
        and (child.score is none) == (turn <= secrets[i].supper_turn)
    }
    and nobody_shares_a_stop(children)
}

fn nobody_shares_a_stop(children: [Child]) -> Bool {
  every i, a in children {
    every j, b in children { i == j or not (a.is_at(b.stop) and b.is_at(b.stop)) }
  }
}

// The two games differ in nothing but their secrets.
pub spec fn look_alike(a: Game, b: Game) -> Bool {
  a.gutter == b.gutter and a.turn == b.turn and a.children == b.children
}

// `stops` and `secrets` have an item for each child.
pub fn Game.new(take gutter: Gutter, stops: [Size], take secrets: List<Secret>) -> Game {
  require is_in_order(stops.map(stop => Child { stop }), secrets, gutter.dams.size, 1)

  Game { gutter, turn: 1, children: stops.map(stop => Child { stop }), secrets }
}

pub fn Game.child_count(self) -> Size { @children.size }

pub fn Game.stop_of(self, child: Size) -> Size { @children[child].stop }

pub fn Game.score(self, child: Size) -> Size? { @children[child].score }

pub fn Game.is_outside(self, child: Size) -> Bool { @children[child].score is none }

pub fn Game.is_over(self) -> Bool { @children.all(child => child.score is not none) }

pub fn Game.keeper_of(self, stop: Size) -> Size? { keeper_among(@children, stop) }

fn keeper_among(children: [Child], stop: Size) -> Size? {
  children.find_where(child => child.is_at(stop))
}

pub fn Game.news(self, listener: Size) -> News {
  claim result.child != listener
  claim result.turn == @secrets[result.child].supper_turn

  child = @secrets[listener].overheard
  News { child, turn: @secrets[child].supper_turn }
}

// The turn on which each child went in. The results show them all.
pub fn Game.suppers(self) -> List<Int> {
  proved require @is_over()
  claim result.size == @child_count()
  claim every child, secret in @secrets { result[child] == secret.supper_turn < @turn }

  @secrets.map(secret => secret.supper_turn)
}

// The children who'll be called in at the end of this turn.
fn Game.suppers_now(self) -> List<Size> {
  claim every child, secret in @secrets { result.has(child) == (secret.supper_turn == @turn) }

  var children = List<Size>()
  for child, secret in @secrets {
    if secret.supper_turn == @turn { children.push(child) }
  }

  children
}

// A child can reach the stops next door, and can poke their own dam too.
pub fn Game.allows(self, child: Size, action: Action) -> Bool {
  here = @stop_of(child)
  match action {
    :pack => true
    :scoop(stop) => stop < @gutter.dams.size and (stop - here).abs() == 1
    :poke(stop) => stop < @gutter.dams.size and (stop - here).abs() <= 1
    :move(stop) => stop < @gutter.dams.size and stop != here
  }
}

// Every child has an action, and it's within reach. A turn is played by the clock's task, where a
// failed `require` would stop the server.
pub spec fn Game.allows_all(self, actions: [Action]) -> Bool {
  actions.size == @children.size and every child, action in actions { @allows(child, action) }
}

// Plays everyone's choices at once: hands, then water, then shouts, then feet. Moving comes last so
// that a child who knows that a dam is about to be left can get there before anyone else. The
// actions of children who are indoors are ignored.
pub fn Game.play(edit self, actions: [Action], rain: Size) -> Report {
  require actions.size == @children.size
  require every child, action in actions { @allows(child, action) }
  proved require @allows_all(actions)

  claim @turn == old @turn + 1 and @children.size == old @children.size
  claim gutter.only_flowed_down(old @gutter, @gutter)
  claim @gutter.rain_per_stop == old @gutter.rain_per_stop + rain
  claim @gutter.original_mud == old @gutter.original_mud

  // A child scores the water behind their dam when they're called, and at no other time.
  claim every i, was in old @children {
    is_called = @secrets[i].supper_turn == old @turn
    @children[i].score == if is_called { some(@gutter.dams[was.stop].water) } else { was.score }
  }

  // The shouts that are reported are the ones that are due.
  claim every i, secret in @secrets { result.called_in.has(i) == (secret.supper_turn == old @turn) }

  // What leaves each stop is what reaches the next, and the report gives those amounts.
  claim runs_stop_to_stop(old @gutter, @gutter, result.passages)
  claim every stop, passage in result.passages {
    washes_down(passage, (old self).keeper_of(stop) is not none)
  }

  claim every stop, passage in result.passages {
    lands_or_leaves(passage, (old self).keeper_of(stop) is not none)
  }

  // So a broken dam's mud all arrives, in a surge, at the next stop with a wall or a child.
  claim every from, passage in result.passages {
    every to in from + 1..=result.passages.size {
      is_clear_between = every stop in from + 1..to {
        (old self).keeper_of(stop) is none and result.passages[stop].outcome is :ran_through
      }

      arrival = flow_to(result.passages, to)
      if passage.outcome is :burst and is_clear_between {
        arrival.is_surge and arrival.mud == passage.outflow.mud
      }
    }
  }

  // A stop's mud changes only by what's scooped, and by what washes in and out.
  claim every stop, passage in result.passages {
    @gutter.dams[stop].mud() + passage.outflow.mud
      == (old @gutter).dams[stop].mud() + scooped_to(stop, result.deeds) + passage.inflow.mud
  }

  called_in = @suppers_now()
  deeds = use_hands(edit @gutter, @children, actions)
  passages = @gutter.run(rain, care_of_stops(@children, actions, @gutter.dams.size))
  scored = after_shouts(@children, called_in, @gutter)
  trips = plan_trips(scored, actions)
  @children = after_trips(scored, actions)
  @turn += 1
  Report { deeds, passages, called_in, trips }
}

// Apart from who's called in now, supper times make no difference to how a turn goes.
pub fn plays_blind(a: Game, b: Game, actions: [Action], rain: Size) -> ProofOnly<Bool> {
  proved require a.allows_all(actions) and b.allows_all(actions)
  claim result

  var after_a = copy a, after_b = copy b
  (report_a, report_b) = (after_a.play(actions, rain), after_b.play(actions, rain))
  proof_only(
    if look_alike(a, b) and a.suppers_now() == b.suppers_now() {
      report_a == report_b and look_alike(after_a, after_b)
    }
  )
}

// The mud that was scooped to a stop, less what was scooped from it.
spec fn scooped_to(stop: Int, deeds: [Deed]) -> Int {
  deeds.sum(deed => match deed.action {
    :scoop(from) if from == deed.stop => 0
    :scoop(from) if from == stop => -deed.handfuls
    :scoop(_) if deed.stop == stop => deed.handfuls
    else => 0
  })
}

// The deeds account for all that changed, and they moved no water.
spec fn changed_by_hand(was: Gutter, now: Gutter, deeds: [Deed]) -> Bool {
  now.dams.size == was.dams.size
    and now.drained_water == was.drained_water
    and now.drained_mud == was.drained_mud
    and every stop, dam in now.dams {
      dam.water == was.dams[stop].water
        and dam.mud() == was.dams[stop].mud() + scooped_to(stop, deeds)
    }
}

// All the packing comes first, and then the scoops and pokes, from the top of the hill down.
fn use_hands(edit line: Gutter, children: [Child], actions: [Action]) -> List<Deed> {
  claim gutter.only_flowed_down(old line, line)
  claim line.rain_per_stop == old line.rain_per_stop
  claim line.original_mud == old line.original_mud
  claim changed_by_hand(old line, line, result)

  var deeds = List<Deed>()
  for stop in 0..line.dams.size {
    invariant changed_by_hand(old line, line, deeds)

    child = keeper_among(children, stop) else continue
    if actions[child] is :pack {
      deeds.push(Deed { child, stop, action: :pack, handfuls: line.pack(stop) })
    }
  }

  // What a child has just scooped is still in their hands, or going first would shield their wall.
  var in_hand = List.filled(line.dams.size, Size(0))
  for stop in 0..line.dams.size {
    child = keeper_among(children, stop) else continue
    action = actions[child]
    match action {
      :scoop(from) => {
        in_hand[stop] = line.scoop(from, stop, in_hand[from])
        deeds.push(Deed { child, stop, action, handfuls: in_hand[stop] })
      }
      :poke(_) => deeds.push(Deed { child, stop, action, handfuls: 0 })
      :pack | :move(_) => {}
    }
  }

  deeds
}

fn care_of_stops(children: [Child], actions: [Action], stop_count: Size) -> List<Care> {
  claim result.size == stop_count
  claim every stop, care in result {
    (care.keeper is :nobody) == not children.any(child => child.is_at(stop))
  }

  var care = List.filled(stop_count, Care { keeper: :nobody })
  for i, child in children {
    if child.score is not none { continue }
    care[child.stop].keeper = if actions[i] is :pack { :packing } else { :busy }
    if actions[i] is :poke(stop) { care[stop].is_poked = true }
  }

  care
}

fn after_shouts(children: [Child], called_in: [Size], line: Gutter) -> List<Child> {
  List.filled_by(children.size, i => {
    child = children[i]
    if called_in.has(i) { Child { ..child, score: line.dams[child.stop].water } } else { child }
  })
}

// Returns none unless the child is still outside, and chose to move. Of those who run for the same
// free stop, the nearest gets it, and if they're equally near then neither does.
fn trip_of(children: [Child], actions: [Action], child: Size) -> Trip? {
  :move(to) = actions[child] else return none
  if children[child].score is not none { return none }
  if keeper_among(children, to) is not none { return Trip { child, to, arrival: :occupied } }

  distance = (children[child].stop - to).abs()
  is_first = every i, rival in children {
    is_racing = i != child and rival.score is none and actions[i] == :move(to)
    not is_racing or (rival.stop - to).abs() > distance
  }

  Trip { child, to, arrival: if is_first { :arrived } else { :beaten } }
}

fn plan_trips(children: [Child], actions: [Action]) -> List<Trip> {
  var trips = List<Trip>()
  for child in 0..children.size {
    if trip_of(children, actions, child) is some(trip) { trips.push(trip) }
  }

  trips
}

fn after_trips(children: [Child], actions: [Action]) -> List<Child> {
  List.filled_by(children.size, i => match trip_of(children, actions, i) {
    some(Trip { to, arrival: :arrived, .. }) => Child { ..children[i], stop: to }
    else => children[i]
  })
}

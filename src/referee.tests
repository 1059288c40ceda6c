// Plays whole games, and checks what a watcher was sent against the spec. The referee reads only
// that text, and shares none of the game's arithmetic.
import random
import ./command { Refusal }
import ./harness { street_with }

const players: List<Text> = ["Ann", "Bob", "Cy"]

const choices: List<Text> = [
  "pack", "scoop up", "scoop down", "poke up", "poke down", "poke mine", "move up", "move down",
]

// Returns what a watcher is sent in a game whose players choose at random.
fn watch_game(child_count: Size, seed: u64) -> Text {
  var street = street_with(players), rng = random.new(seed)
  street.type_line("Ann", "start {child_count}", seed)
  street.admit("Zed")
  while street.is_playing() {
    for name in players {
      street.type_line(name, choices[rng.below(choices.size)]) catch Refusal(_) {}
    }

    street.step()
  }

  street.sent_to("Zed")
}

// One stop, as the board shows it.
data Row { stop: Text, keeper: Text, water: Int, wall: Int, loose: Int }

// A turn's screen, and then its story. `fallen` and `drained` are the totals under the board.
data Turn { forecast: Int, rows: List<Row>, fallen: Int, drained: Int, lines: List<Text> }

// The numbers in a line, in order.
fn numbers_in(line: Str) -> List<Int> {
  line.replace(",", "").replace("/", " ").words().filter_map(word => word.to_int())
}

fn read_row(line: Str) -> Row {
  words = line.words().list()
  (water, wall, loose) = match numbers_in(line) {
    [water, _, wall, loose] => (water, wall, loose)
    [wall, loose] => (0, wall, loose)
    else => panic("can't read the row {line}")
  }

  Row { stop: words[1], keeper: if words[0] == "O" { words[2] } else { "" }, water, wall, loose }
}

fn read_turn(text: Str) -> Turn {
  lines = text.lines().map(line => copy line)
  totals = numbers_in(lines.first_where(line => line.starts_with("  V ")) else panic("no drain"))
  rows = lines.filter(line => line.lower_ascii().starts_with("  o ")).map(line => read_row(line))
  Turn { forecast: numbers_in(lines[0])[1], rows, fallen: totals[0], drained: totals[2], lines }
}

fn read_turns(transcript: Str) -> List<Turn> {
  transcript.split_text("=== TURN ").list()[1..].map(text => read_turn(text))
}

test "the rain that's forecast falls, and the board accounts for every drop" (seed: u64) {
  turns = read_turns(watch_game(each(3, 8), seed))
  expect turns.size >= 7
  var fallen = 0
  for turn in turns {
    expect turn.fallen == fallen
    expect turn.rows.sum(row => row.water) + turn.drained == fallen
    fallen += turn.forecast * turn.rows.size
  }
}

test "every kind of weather is forecast, with the cups that the rules give" {
  var forecasts = Set<Text>()
  for seed in 0..10 {
    for turn in read_turns(watch_game(3, u64(seed))) {
      forecasts.add(turn.lines[0].cut_text(" === ").1 else "")
    }
  }

  expect forecasts.keys().sorted() == [
    "A CLOUDBURST will drop 6 cups on every stop.",
    "A shower will drop 2 cups on every stop.",
    "Drizzle will drop 1 cup on every stop.",
    "Steady rain will drop 3 cups on every stop.",
  ]
}

test "the scores that are shouted are the puddles on the board, and the best one wins" (seed: u64) {
  child_count = each(3, 8)
  transcript = watch_game(child_count, seed)
  turns = read_turns(transcript)
  var scores = Map<Text, Int>()
  for i, turn in turns {
    seated = scores.entry_list().map(entry => "{entry.key} {entry.value}")
    indoors = turn.lines.filter_map(line => line.strip_prefix("At the table: "))
    expect indoors
        .flat_map(line => line.trim_suffix(".").split_text(", ").map(item => copy item))
        .sorted()
      == seated.sorted()
    for line in turn.lines.filter(line => line.contains(" goes in with ")) {
      name = line.words().list()[1]
      stop = turn.rows.find_where(row => row.keeper == name) else panic("{name} wasn't outside")
      scores[name] = numbers_in(line).first() else 0
      if turns.get(i + 1) is some(next) {
        expect scores[name] == next.rows[stop].water
        expect next.rows.all(row => row.keeper != name)
      }
    }
  }

  expect scores.size == child_count
  results = (transcript.cut_text("=== SUPPER ===").1 else panic("no results")).lines()[1..]
  listed = results[..child_count].map(line => (copy line.words().list()[0], numbers_in(line)[0]))
  expect Map.of_pairs(listed) == scores
  expect listed.map(((_, score)) => -score).is_sorted()
  for name, score in scores {
    expect results[child_count].words().has(name) == (score == scores.values().max())
  }
}

// The numbers in the line that begins with `start`, if there is one.
fn Turn.told(self, start: Str) -> List<Int>? {
  numbers_in(try @lines.first_where(line => line.starts_with(start)))
}

// The mud that was said to be scooped to a stop, less what was said to be scooped from it.
fn Turn.scooped_to(self, row: Row) -> Int {
  @lines.filter(line => line.contains(" scoops ")).sum(line => {
    direction = if line.starts_with("{row.keeper} scoops") {
      1
    } else if line.contains(" mud from {row.stop}") {
      -1
    } else {
      0
    }

    direction * numbers_in(line)[0]
  })
}

// What the boards before and after a turn show to have run from one stop to the next.
data Load { water: Int = 0, mud: Int = 0, is_surge: Bool = false }

// The mud that a surge should leave at a stop that it passes. A child who packs catches up to 3.
fn Turn.mud_left_at(self, was: Row, mud: Int, has_burst: Bool) -> Int {
  if was.keeper == "" and not has_burst { return 0 }
  is_packing = ["packs", "stands guard"].any(verb => @told("{was.keeper} {verb}") is not none)
  if is_packing { max(mud - 3, 0) } else { mud }
}

// Checks all that was announced of one stop, and returns what left it.
fn Turn.check_stop(self, was: Row, now: Row, arriving: Load) -> Load {
  water = was.water + @forecast + arriving.water - now.water
  mud = was.wall + was.loose + @scooped_to(was) + arriving.mud - now.wall - now.loose
  expect water >= 0 and mud >= 0

  arrival = @lines.find_where(line => line.starts_with(">>> Now arriving at {was.stop}:"))
  is_express = @told(">>> Running express through {was.stop}.") is not none
  expect (arrival is not none or is_express) == arriving.is_surge
  if arrival is some(at) { expect numbers_in(@lines[at]) == [arriving.water] }

  // What a passing surge leaves is told once, straight after it's said to pass, unless it's none.
  departure = @told(">>> Now departing {was.stop},")
  left = if now.wall == 0 { @mud_left_at(was, arriving.mud, departure is not none) } else { 0 }
  expect @lines.count(line => line.ends_with(" left behind at {was.stop}.")) == min(left, 1)
  if left > 0 {
    at = @lines.find("{left} mud is left behind at {was.stop}.") else panic("{left} mud is untold")
    expect @lines[at - 1].contains(if is_express { "through {was.stop}." } else { "SWEPT AWAY!" })
  }

  if departure is some(load) {
    expect load == [water, mud] and mud > 0 and now.wall == 0
    return Load { water, mud, is_surge: true }
  }

  // A puddle never goes untold, even if it doesn't leave in a burst.
  if now.wall == 0 {
    expect (@told("With no wall left, {was.stop}") else []).sum() == was.water
    expect arrival is none and mud == if was.keeper == "" { arriving.mud } else { 0 }
    expect left + mud == arriving.mud
    return Load { water, mud, is_surge: arriving.is_surge }
  }

  // The dam stands, so it kept the mud, and each cup that it let by is told once.
  var spills = @told("{was.stop} brims over") else []
  if arrival is some(at) {
    expect numbers_in(@lines[at + 1]) == [was.water, now.water, arriving.mud]
    spills.append(numbers_in(@lines[at + 2]))
  }

  expect not is_express and mud == 0
  expect spills.sum() + (@told("The hole at {was.stop}") else []).sum() == water
  Load { water }
}

fn check_announcements(transcript: Str) {
  turns = read_turns(transcript)
  for i in 1..turns.size {
    (turn, next) = (turns[i - 1], turns[i])
    var load = Load {}
    for stop, row in turn.rows { load = turn.check_stop(row, next.rows[stop], load) }
    expect next.drained == turn.drained + load.water
    expect (turn.told(">>> This is the Drain") is not none) == load.is_surge
  }
}

test "the announcements tell what ran from stop to stop" (seed: u64) {
  check_announcements(watch_game(each(3, 8), seed))
}

// Plays whole games, and checks what a watcher was sent against the spec. The referee reads only
// that text, and shares none of the game's arithmetic.
import random
import ./command
import ./evening { Pace }
import ./street { Street }

const players: List<Text> = ["Ann", "Bob", "Cy"]

const choices: List<Text> = [
  "pack", "scoop up", "scoop down", "poke up", "poke down", "poke mine", "move up", "move down",
]

// Returns what a watcher is sent in a game whose players choose at random.
fn watch_game(child_count: Size, seed: u64) -> Text {
  var street = Street.new(Pace { turn: 60s, pause: 1s }), rng = random.new(seed)
  now = Clock.monotonic()
  for name in players { street.join(name, now) }
  street.obey("Ann", :start(child_count), now, seed)
  street.join("Zed", now)
  while street.due() is some(time) {
    for name in players {
      typed = command.parse(choices[rng.below(choices.size)]) else panic("no choice is blank")
      street.obey(name, typed, now, seed) catch command.Refusal(_) {}
    }

    street.tick(time)
  }

  street.outboxes.collect("Zed").text
}

// One stop, as the board shows it.
data Row { stop: Text, keeper: Text, water: Int, wall: Int, loose: Int }

// A turn's screen, and then its story. `fallen` and `drained` are the totals under the board.
data Turn { forecast: Int, rows: List<Row>, fallen: Int, drained: Int, lines: List<Text> }

// The numbers in a line, in order.
fn numbers_in(line: Str) -> List<Int> {
  line.replace(",", "").replace("/", " ").words().filter_map(word => word.to_int())
}

fn read_row(line: Str) -> Row {
  words = line.words().list()
  (water, wall, loose) = match numbers_in(line) {
    [water, _, wall, loose] => (water, wall, loose)
    [wall, loose] => (0, wall, loose)
    else => panic("can't read the row {line}")
  }

  Row { stop: words[1], keeper: if words[0] == "O" { words[2] } else { "" }, water, wall, loose }
}

fn read_turn(text: Str) -> Turn {
  lines = text.lines().map(line => copy line)
  totals = numbers_in(lines.first_where(line => line.starts_with("  V ")) else panic("no drain"))
  rows = lines.filter(line => line.lower_ascii().starts_with("  o ")).map(line => read_row(line))
  Turn { forecast: numbers_in(lines[0])[1], rows, fallen: totals[0], drained: totals[2], lines }
}

fn read_turns(transcript: Str) -> List<Turn> {
  transcript.split_text("=== TURN ").list()[1..].map(text => read_turn(text))
}

test "the rain that's forecast falls, and the board accounts for every drop" (seed: u64) {
  turns = read_turns(watch_game(each(3, 8), seed))
  expect turns.size >= 7
  var fallen = 0
  for turn in turns {
    expect turn.fallen == fallen
    expect turn.rows.sum(row => row.water) + turn.drained == fallen
    fallen += turn.forecast * turn.rows.size
  }
}

test "every kind of weather is forecast, with the cups that the rules give" {
  var forecasts = Set<Text>()
  for seed in 0..10 {
    for turn in read_turns(watch_game(3, u64(seed))) {
      forecasts.add(turn.lines[0].cut_text(" === ").1 else "")
    }
  }

  expect forecasts.keys().sorted() == [
    "A CLOUDBURST will drop 6 cups on every stop.",
    "A shower will drop 2 cups on every stop.",
    "Drizzle will drop 1 cup on every stop.",
    "Steady rain will drop 3 cups on every stop.",
  ]
}

test "the scores that are shouted are the puddles on the board, and the best one wins" (seed: u64) {
  child_count = each(3, 8)
  transcript = watch_game(child_count, seed)
  turns = read_turns(transcript)
  var scores = Map<Text, Int>()
  for i, turn in turns {
    for line in turn.lines.filter(line => line.contains(" goes in with ")) {
      name = line.words().list()[1]
      stop = turn.rows.find_where(row => row.keeper == name) else panic("{name} wasn't outside")
      scores[name] = numbers_in(line).first() else 0
      if turns.get(i + 1) is some(next) {
        expect scores[name] == next.rows[stop].water
        expect next.rows.all(row => row.keeper != name)
      }
    }
  }

  expect scores.size == child_count
  results = (transcript.cut_text("=== SUPPER ===").1 else panic("no results")).lines()[1..]
  listed = results[..child_count].map(line => (copy line.words().list()[0], numbers_in(line)[0]))
  expect Map.of_pairs(listed) == scores
  expect listed.map(((_, score)) => -score).is_sorted()
  for name, score in scores {
    expect results[child_count].words().has(name) == (score == scores.values().max())
  }
}

// The longer texts that players are shown.
import ./board
import ./dam { cups_per_handful, handfuls_per_catch }
import ./deal { first_supper_turn }
import ./evening { Evening }
import ./game { Game, News }
import ./gossip { rumor_form }
import ./gutter { handfuls_per_pack, handfuls_per_scoop }
import ./story { cups }
import ./week { Week, days }

pub const porch: Text = """
  When your friends are here, type start. Stand-ins make up the numbers, and
  start 6 makes it a game of six. Or type week, or week 6, for five evenings
  in which the cups add up. Type help for the rules.
  """

pub const help: Text = """

  You score the water behind your dam when you're called in for supper. That's
  at the end of turn {first_supper_turn} or later. Only one other child knows when.

  Each turn, choose one in secret. If you don't, you pack.
    pack               Put up to {handfuls_per_pack} loose mud on your wall, plug any hole, and
                       catch up to {handfuls_per_catch} more mud from a surge as it hits.
    scoop up|down      Take {handfuls_per_scoop} mud from next door: loose mud first, then wall.
    poke up|down|mine  Let half of that puddle out. It runs downhill.
    move STOP          Take over a stop. Moves come after the shouts, so you can
                       get a dam on the very turn its keeper is called in.

  Each mud in a wall holds {cups_per_handful} cups. Your dam spills up to half as much again,
  and bursts past that. An abandoned dam slumps by 1 each turn, and bursts as
  soon as it overflows. A burst sends its water and its wall down the street.

  start plays one game. week plays five, and the biggest total of cups wins.
  Tell a stand-in a false time, and it won't swap with you the next evening.

  Any time: say TEXT, whisper NAME TEXT, look, who, help, quit.
  Stand-ins swap news: whisper one just "{rumor_form}", such as
  "Bob goes on turn 8". They hear no time in other talk. Some of them fib.
  who lists the people, and the stand-ins with whose supper each one knows.
  It also shows you, and nobody else, which of them aren't talking to you.
  If you're cut off, connect again and type your name and then your knock, the
  ten letters that you were given as your game started. Keep them to yourself.
  """

pub fn line_up(evening: Evening) -> Text {
  names = List.filled_by(evening.names.size, child => {
    evening.names[child] + if evening.is_stand_in(child) { " (stand-in)" } else { "" }
  })

  "Out in the rain: {names.join(", ")}."
}

// What `who` says of the seats that stand-ins are playing now. Only `reader`'s own quarrels
// are shown, since anyone else's would give away a whisper or a grudge. A watcher has no seat.
pub fn stand_ins(evening: Evening, reader: Size?) -> List<Text> {
  var lines = List<Text>()
  for child in 0..evening.names.size {
    if evening.is_stand_in(child) { lines.append(stand_in_lines(evening, child, reader)) }
  }

  lines
}

fn stand_in_lines(evening: Evening, child: Size, reader: Size?) -> List<Text> {
  // There's a second line exactly when the stand-in refuses the reader, and it says so.
  claim if reader is some(asker) and evening.refuses(child, asker) {
    asker < evening.names.size
      and result is [_, warning]
      and warning == "{evening.names[child]} isn't talking to {evening.names[asker]}."
  } else {
    result.size == 1
  }

  name = evening.names[child]
  about = evening.names[evening.game.news(child).child]
  knows = if evening.is_over() { "" } else { ", and knows about {about}" }
  var lines: List<Text> = ["{name} is a stand-in{knows}."]
  if reader is some(asker) and evening.refuses(child, asker) {
    lines.push("{name} isn't talking to {evening.names[asker]}.")
  }

  lines
}

// The list depends on no supper time, and on nothing that a stand-in has heard or holds against
// anyone, except whether it refuses the reader.
pub proof fn stand_ins_keep_secrets(a: Evening, b: Evening, reader: Size?) {
  require a.names == b.names and a.is_over() == b.is_over()
  require every child in 0..a.names.size {
    a.is_stand_in(child) == b.is_stand_in(child)
      and a.game.news(child).child == b.game.news(child).child
      and if reader is some(asker) { a.refuses(child, asker) == b.refuses(child, asker) }
  }

  claim if stand_ins(a, reader) returns from_a {
    if stand_ins(b, reader) returns from_b { from_a == from_b }
  }
}

// The street as `reader` sees it while children are choosing. A watcher has no seat.
pub fn turn(evening: Evening, reader: Size?, now: MonotonicTime) -> Text {
  // The forecast is of the rain that `Evening.advance` will drop.
  claim result.contains(" will drop " + cups(evening.weather.cups) + " on every stop.")

  // The reader's news is shown as it is, for as long as the child that it's about is outside.
  claim if reader is some(child) and evening.game.is_outside(evening.game.news(child).child) {
    result.contains(news_line(evening.game.news(child), evening.names, evening.game.turn))
  }

  game = evening.game
  weather = "{evening.weather.phrase} will drop {cups(evening.weather.cups)} on every stop."
  var lines: List<Text> = [
    "\n=== TURN {game.turn} === {weather}",
    board.draw(game, evening.names, reader),
  ]

  if evening.week is some(week) and week.finished > 0 { lines.push(totals(week, evening.names)) }

  indoors = by_score(game).map(((child, score)) => "{evening.names[child]} {score}")
  if not indoors.is_empty() { lines.push("At the table: {indoors.join(", ")}.") }

  child = reader else return lines.join("\n")
  news = game.news(child)
  if game.is_outside(news.child) { lines.push(news_line(news, evening.names, game.turn)) }

  if game.is_outside(child) { lines.push(call_to_choose(evening, child, now)) }

  lines.join("\n")
}

fn call_to_choose(evening: Evening, child: Size, now: MonotonicTime) -> Text {
  choices = "pack, scoop up|down, poke up|down|mine, or move STOP."
  if evening.is_daydreaming(child) {
    return "You're daydreaming, so nobody will wait for you until you type something.\n"
      + "Choose now: {choices}"
  }

  "Choose within {seconds_until(evening.deadline(), now)}s: {choices}"
}

fn seconds_until(time: MonotonicTime, now: MonotonicTime) -> Int {
  max(time - now, 0s).ms().ceil_div(1000)
}

fn news_line(news: News, names: [Text], this_turn: Int) -> Text {
  claim result.starts_with("You overheard: {names[news.child]} gets called in")
  claim result.ends_with(if news.turn == this_turn { " THIS turn." } else { " turn {news.turn}." })

  when = if news.turn == this_turn { "THIS turn" } else { "turn {news.turn}" }
  "You overheard: {names[news.child]} gets called in at the end of {when}."
}

// The only secret that a screen depends on is its reader's own news, and a watcher's has none.
pub proof fn turn_keeps_secrets(a: Evening, b: Evening, reader: Size?, now: MonotonicTime) {
  require evening.look_alike(a, b)
  require if reader is some(child) {
    a.game.news(child) == b.game.news(child) and a.is_daydreaming(child) == b.is_daydreaming(child)
  }

  claim turn(a, reader, now) == turn(b, reader, now)
}

// The children who are indoors, each with their score, and with the best score first.
fn by_score(game: Game) -> List<(Size, Size)> {
  claim every (child, score) in result { child < game.child_count() and game.score(child) == score }
  claim every child in 0..game.child_count() {
    if game.score(child) is some(score) { result.has((child, score)) }
  }

  claim every i in 1..result.size { result[i - 1].1 >= result[i].1 }

  var scores = List<(Size, Size)>()
  for child in 0..game.child_count() {
    if game.score(child) is some(score) { scores.push((child, score)) }
  }

  scores.sorted_by(((_, score)) => -score)
}

// A child wins unless somebody went in with more.
spec fn wins(game: Game, child: Size) -> Bool {
  game.score(child) is some(score) and every other in 0..game.child_count() {
    if game.score(other) is some(theirs) { theirs <= score }
  }
}

fn winners(game: Game) -> List<Size> {
  claim every child in 0..game.child_count() { result.has(child) == wins(game, child) }

  scores = by_score(game)
  (_, best) = scores[0]
  scores.filter(((_, score)) => score == best).map(((child, _)) => child)
}

fn verdict(winners: [Size], names: [Text]) -> Text {
  match winners.map(child => names[child]) {
    [winner] => "{winner} had the biggest puddle, and wins!"
    tied => "{tied.join(" and ")} tie for the biggest puddle!"
  }
}

// Also tells who knew what, so that the lies come out.
pub fn results(game: Game, names: [Text]) -> Text {
  claim result.ends_with(verdict(winners(game), names))

  var lines: List<Text> = ["\n=== SUPPER === The street is empty, and it's still raining."]
  for (child, score) in by_score(game) {
    news = game.news(child)
    knew = "knew that {names[news.child]} would go on turn {news.turn}"
    lines.push("  {names[child].pad_end(10)} {cups(score).pad_start(8)}   {knew}")
  }

  "{lines.join("\n")}\n{verdict(winners(game), names)}"
}

pub fn day_heading(week: Week) -> Text {
  "\n=== {week.day().upper_ascii()} === Evening {week.finished + 1} of {days.size}."
}

pub fn between_evenings(evening: Evening, now: MonotonicTime) -> Text {
  week = evening.week else panic("only a week has a next evening")
  "{totals(week, evening.names)}\n{week.day()} starts in {seconds_until(evening.due(), now)}s."
}

fn totals(week: Week, names: [Text]) -> Text {
  heading = if week.is_over() { "The week" } else { "Week so far" }
  entries = week.ranking().map(child => "{names[child]} {week.totals[child]}")
  "{heading}: {entries.join(", ")}."
}

fn week_verdict(winners: [Size], names: [Text]) -> Text {
  match winners.map(child => names[child]) {
    [winner] => "{winner} wins the week!"
    tied => "{tied.join(" and ")} share the week!"
  }
}

pub fn week_results(week: Week, names: [Text]) -> Text {
  claim result.ends_with(week_verdict(week.winners(), names))

  "{totals(week, names)}\n{week_verdict(week.winners(), names)}"
}

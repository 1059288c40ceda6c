// A week's totals, the wait between its evenings, and how it ends.
import random { Rng }
import ./evening { Pace }
import ./fixtures { knock_of }
import ./harness { TestStreet, street_with }
import ./screens
import ./street { set_scores }
import ./command { Refusal }

// Plays on to an evening's results, which have those scores. Returns all that Ann was sent.
fn TestStreet.score_evening(edit self, scores: [Size]) -> Text {
  @step()
  while not @evening().game.is_over() { @step() }
  set_scores(edit @real, scores)
  @finish_evening()
  @sent_to("Ann")
}

test "cups add up over a week, and the totals are on every screen from Tuesday" {
  var street = street_with(["Ann", "Bob"])
  street.type_line("Ann", "week")
  street.admit("Zed")
  mo = street.line_up()[2]
  so_far = "Week so far: Bob 36, Ann 20, {mo} 20."
  monday = street.score_evening([20, 36, 20])
  expect monday.ends_with("and wins!\n{so_far}\nTuesday starts in 15s.\n")
  expect monday.count("Week so far") == 1
  _ = street.sent_to("Zed")

  for tuesday in [street.score_evening([31, 0, 12]), street.sent_to("Zed")] {
    expect tuesday.starts_with("\n=== TUESDAY === Evening 2 of 5.\n\n=== TURN 1 ===")
    expect tuesday.count(" down the drain\n{so_far}\n") == tuesday.count("=== TURN")
    expect tuesday.contains("{so_far}\nAt the table:")
  }

  _ = street.score_evening([0, 24, 40])
  expect street.score_evening([28, 16, 8])
    .ends_with("Week so far: {mo} 80, Ann 79, Bob 76.\nFriday starts in 15s.\n")

  (bobs, ending) = each(
    (24, "The week: Ann 100, Bob 100, {mo} 92.\nAnn and Bob share the week!"),
    (25, "The week: Bob 101, Ann 100, {mo} 92.\nBob wins the week!"),
  )
  expect street.score_evening([21, bobs, 12])
    .ends_with("Bob had the biggest puddle, and wins!\n{ending}\n{screens.porch}\n")
}

test "a stand-in's cups count for its absent player, whose name and knock last all week" {
  var street = street_with(["Ann", "Bob"])
  street.type_line("Ann", "week")
  _ = street.score_evening([1, 20, 1])
  for _ in 0..3 { _ = street.finish_turn() }
  street.leave("Bob")
  _ = street.score_evening([1, 18, 1])

  street.step()
  expect street.admit("Bob") fails Refusal {
    reason: "Bob is taken. Try another name, or type it with your knock.",
  }

  street.admit("Di")
  expect street.reply_to("Ann", "w bob hello").contains("Bob whispers: You first.")
  _ = street.score_evening([1, 7, 1])

  street.step()
  street.knock_as("Bob")
  news = street.evening().game.news(1)
  about = street.line_up()[news.child]
  screen = street.sent_to("Bob")
  expect screen.starts_with("\n=== TURN 1 ===") and screen.contains("Week so far: Bob 45, Ann 3")
  expect screen.contains("You overheard: {about} gets called in at the end of turn {news.turn}.")

  for _ in 0..2 { street.finish_evening() }
  watched = street.sent_to("Di")
  expect watched.contains("The week: ") and not watched.contains("(you)")
}

test "the next evening is a quarter of a turn or one pause away, which is told rounded up" {
  (turn, pause, gap, told) =
    each((10s, 1s, 2.5s, "3s"), (8s, 5s, 5s, "5s"), (1s, 5s, 5s, "5s"), (0s, 0s, 0s, "0s"))
  var street = street_with(["Ann"], Pace { turn, pause })
  street.type_line("Ann", "week")
  street.finish_evening()
  expect street.sent_to("Ann").ends_with("Tuesday starts in {told}.\n")
  expect street.due() == street.now + gap
}

test "a newcomer between evenings is shown the totals, and is still only watching" {
  var street = street_with(["Ann"])
  street.type_line("Ann", "week")
  street.finish_evening()
  street.now += 1s
  street.admit("Zed")
  [_, welcome, totals, countdown] = street.sent_to("Zed").lines() else panic("that's four lines")
  expect welcome == "A game is on. You can watch, talk, and play next."
  expect totals.starts_with("Week so far: ") and countdown == "Tuesday starts in 14s."

  mo = street.line_up()[1]
  expect street.reply_to("Zed", "pack") == "! You're only watching this game."
  expect street.reply_to("Zed", "week") == "! A game is on already."
  expect street.reply_to("Zed", "w {mo} you go on 8") == "! {mo} only whispers with players."
}

test "a daydreamer who types between evenings is waited for in the next" {
  var street = street_with(["Ann", "Bob"])
  street.type_line("Ann", "week")
  street.finish_evening()
  street.type_line("Ann", "say I'm here")
  _ = street.sent_to("Ann")
  _ = street.sent_to("Bob")
  street.step()
  expect street.sent_to("Ann").contains("Choose within 60s") and street.due() == street.now + 60s
  expect street.sent_to("Bob").contains("You're daydreaming")
}

test "a week outlasts its last player until the next evening is due, or someone starts a game" {
  var street = street_with(["Ann"])
  street.type_line("Ann", "week")
  street.admit("Di")
  _ = street.finish_turn()
  street.leave("Ann")
  expect street.sent_to("Di").ends_with("Ann has gone.\nA stand-in takes over as Ann.\n")
  street.finish_evening()
  street.knock_as("Ann")
  score = street.evening().game.score(0) else panic("Ann's stand-in is indoors")
  expect street.evening().week?.totals[0] == score
  expect street.reply_to("Di", "start") == "! A game is on already."
  expect street.finish_turn().contains("=== TUESDAY ===")

  street.leave("Ann")
  off = "All the players have gone, so that game is off."
  (is_between, line) = each((true, ""), (true, "start"), (false, "start"), (false, "week"))
  if is_between { street.finish_evening() }
  expect not street.sent_to("Di").contains(off)
  if line == "" {
    street.step()
    expect street.sent_to("Di") == "{off}\n{screens.porch}\n" and not street.is_playing()
  } else {
    begun = if line == "week" { "week" } else { "game" }
    reply = street.reply_to("Di", line)
    expect reply.starts_with("{off}\nDi starts a {begun}.\n") and not reply.contains("Week so far")
  }

  expect street.admit("Ann", knock_of(0)) fails Refusal { reason: "That knock doesn't work." }
}

test "a week whose last player goes on Friday still has a winner" {
  var street = street_with(["Ann"])
  street.type_line("Ann", "week")
  for _ in 0..4 { _ = street.score_evening([1000, 0, 0]) }
  street.step()
  street.admit("Di")
  street.leave("Ann")
  street.finish_evening()
  expect street.sent_to("Di").ends_with("Ann wins the week!\n{screens.porch}\n")
}

// The rest plays random weeks against a plain model, which knows only the text that people are
// sent.

const players: List<Text> = ["Ann", "Bob", "Cy"]

// A supper time that a stand-in traded for or called a lie.
data Tale { speaker: Text, stand_in: Text, about: Text, turn: Int }

data Model {
  street: TestStreet,              // with the players, and Zed, who only watches
  totals: Map<Text, Int> = Map(),  // in line-up order
  tales: List<Tale> = [],
  shunned: Set<(Text, Text)> = Set(),  // a stand-in, and a player that it won't talk to
}

fn Model.new(child_count: Size, seed: u64) -> Model {
  var model = Model { street: street_with(players) }
  _ = model.street.sent_to("Ann")
  model.street.type_line("Ann", "week {child_count}", seed)
  line_up = model.street.sent_to("Ann").lines()[1].replace(" (stand-in)", "")
  for name in line_up.trim_prefix("Out in the rain: ").trim_suffix(".").split_text(", ") {
    model.totals[name] = 0
  }

  model.street.admit("Zed")
  model
}

// One of the players comes back, goes, whispers or types something else.
fn Model.act(edit self, is_between: Bool, edit rng: Rng) {
  who = rng.below(players.size)
  name = players[who]
  if not @street.visits.has(name) { return @street.admit(name, knock_of(who)) }

  match rng.below(8) {
    0 | 1 => @street.leave(name)
    2 => expect @street.reply_to(name, "week") == "! A game is on already."
    3 => expect (@street.reply_to(name, "pack") == "! Wait for tomorrow.") == is_between
    else => @whisper(name, is_between, edit rng)
  }
}

fn Model.whisper(edit self, speaker: Str, is_between: Bool, edit rng: Rng) {
  names = @totals.keys()
  (stand_in, about) = (names[rng.below(names.size)], names[rng.below(names.size)])
  if @street.visits.has(stand_in) { return }

  turn = rng.between(7, 9)
  reply = @street.reply_to(speaker, "whisper {stand_in} {about} goes on {turn}")
  expect reply.contains("Ask me tomorrow.") == is_between
  if is_between { return }

  expect reply.contains("I don't talk to fibbers.") == @shunned.has((stand_in, copy speaker))
  if reply.contains("Liar!") { @shunned.add((stand_in, copy speaker)) }
  if reply.contains("Liar!") or reply.contains("Thanks.") {
    @tales.push(Tale { speaker, stand_in, about, turn })
  }
}

// Someone who's connected asks `who`. Returns each stand-in with the child it's said to know about.
fn Model.ask_who(edit self, is_between: Bool, edit rng: Rng) -> List<(Text, Text)> {
  asker = @street.visits.keys()[rng.below(@street.visits.size)]
  reply = @street.reply_to(asker, "who")
  var expected = "", known = List<(Text, Text)>()
  for name in @totals.keys() {
    if @street.visits.has(name) { continue }
    if is_between {
      expected.add("{name} is a stand-in.\n")
    } else {
      opening = "{name} is a stand-in, and knows about "
      about = (reply.cut_text(opening).1 else panic("{name} isn't listed")).cut('.').0
      expected.add("{opening}{about}.\n")
      known.push((name, copy about))
    }

    if @shunned.has((name, asker)) { expected.add("{name} isn't talking to {asker}.\n") }
  }

  expect reply.cut('\n').1 == expected
  known
}

// Takes the clock's next step, and returns what it sent the watcher.
fn Model.step(edit self) -> Text {
  for name in @street.visits.keys() { expect not @street.sent_to(name).contains("fibbed") }
  @street.step()
  @street.sent_to("Zed")
}

// Adds up the scores in the results, and returns the totals as they should be listed.
fn Model.add_scores(edit self, results: Str) -> Text {
  for line in results.lines() {
    if line.words().list() is [name, score, _, "knew", ..] {
      @totals.get_or_insert(name, 0) += score.to_int() else panic("a score is a number")
    }
  }

  ranked = @totals.entry_list().sorted_by(entry => -entry.value)
  ranked.map(entry => "{entry.key} {entry.value}").join(", ")
}

fn Model.check_grudges(edit self, results: Str) {
  fibs = @tales.filter(tale => not results.contains(" {tale.about} would go on turn {tale.turn}\n"))
  @shunned = Set.of(fibs.map(tale => (tale.stand_in, tale.speaker)))
  @tales = []
  for name in players {
    if not @street.visits.has(name) { continue }
    sore =
      @totals.keys().filter(other => @shunned.has((other, name)) and not @street.visits.has(other))
    whispers = sore.map(other => "{other} whispers: You fibbed to me. No swaps tomorrow.\n")
    expect @street.sent_to(name) == results + whispers.join("")
  }
}

test "whatever its players do, a week keeps its totals, its grudges and its time" (seed: u64) {
  var model = Model.new(each(3, 5), seed), rng = random.new(seed)
  for tomorrow in ["Tuesday", "Wednesday", "Thursday", "Friday", "Saturday"] {
    var results = "", known = Set<(Text, Text)>()
    while not results.contains("=== SUPPER ===") {
      if rng.below(2) == 0 { model.act(false, edit rng) }
      known.extend(model.ask_who(false, edit rng))
      results = model.step()
    }

    for (name, about) in known {
      expect results.lines()
        .any(line => line.starts_with("  {name} ") and line.contains(" knew that {about} "))
    }

    totals = model.add_scores(results)
    if tomorrow == "Saturday" {
      best = model.totals.values().max()
      winners = model.totals.keys().filter(name => model.totals.get(name) == best)
      verb = if winners.size == 1 { "wins" } else { "share" }
      expect results.contains("!\nThe week: {totals}.\n{winners.join(" and ")} {verb} the week!\n")
      for name in model.street.visits.keys() {
        expect not model.street.sent_to(name).contains("fibbed")
      }

      break
    }

    expect results.ends_with("!\nWeek so far: {totals}.\n{tomorrow} starts in 15s.\n")
    model.check_grudges(results)
    ended = model.street.now
    for _ in 0..14 {
      model.street.now += 1s
      model.act(true, edit rng)
      _ = model.ask_who(true, edit rng)
      model.street.tick_at(model.street.now)
    }

    opening = model.step()
    expect model.street.now == ended + 15s
    is_off = model.street.visits.size == 1
    expect opening.starts_with(
      if is_off { "All the players have gone" } else { "\n=== {tomorrow.upper_ascii()} ===" }
    )
    if is_off { break }
  }

  expect not model.street.is_playing()
}

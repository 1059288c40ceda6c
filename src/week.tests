// Plays random weeks against a plain model, which knows only the text that people are sent.
import random { Rng }
import ./fixtures { knock_of }
import ./harness { TestStreet, street_with }

const players: List<Text> = ["Ann", "Bob", "Cy"]

// A supper time that a stand-in traded for or called a lie.
data Tale { speaker: Text, stand_in: Text, about: Text, turn: Int }

data Model {
  street: TestStreet,              // with the players, and Zed, who only watches
  totals: Map<Text, Int> = Map(),  // in line-up order
  tales: List<Tale> = [],
  shunned: Set<(Text, Text)> = Set(),  // a stand-in, and a player that it won't talk to
}

fn Model.new(child_count: Size, seed: u64) -> Model {
  var model = Model { street: street_with(players) }
  _ = model.street.sent_to("Ann")
  model.street.type_line("Ann", "week {child_count}", seed)
  line_up = model.street.sent_to("Ann").lines()[1].replace(" (stand-in)", "")
  for name in line_up.trim_prefix("Out in the rain: ").trim_suffix(".").split_text(", ") {
    model.totals[name] = 0
  }

  model.street.admit("Zed")
  model
}

// One of the players comes back, goes, whispers or types something else.
fn Model.act(edit self, is_between: Bool, edit rng: Rng) {
  who = rng.below(players.size)
  name = players[who]
  if not @street.visits.has(name) { return @street.admit(name, knock_of(who)) }

  match rng.below(8) {
    0 | 1 => @street.leave(name)
    2 => expect @street.reply_to(name, "week") == "! A game is on already."
    3 => expect (@street.reply_to(name, "pack") == "! Wait for tomorrow.") == is_between
    else => @whisper(name, is_between, edit rng)
  }
}

fn Model.whisper(edit self, speaker: Str, is_between: Bool, edit rng: Rng) {
  names = @totals.keys()
  (stand_in, about) = (names[rng.below(names.size)], names[rng.below(names.size)])
  if @street.visits.has(stand_in) { return }

  turn = rng.between(7, 9)
  reply = @street.reply_to(speaker, "whisper {stand_in} {about} goes on {turn}")
  expect reply.contains("Ask me tomorrow.") == is_between
  if is_between { return }

  expect reply.contains("I don't talk to fibbers.") == @shunned.has((stand_in, copy speaker))
  if reply.contains("Liar!") { @shunned.add((stand_in, copy speaker)) }
  if reply.contains("Liar!") or reply.contains("Thanks.") {
    @tales.push(Tale { speaker, stand_in, about, turn })
  }
}

// Someone who's connected asks `who`. Returns each stand-in with the child it's said to know about.
fn Model.ask_who(edit self, is_between: Bool, edit rng: Rng) -> List<(Text, Text)> {
  asker = @street.visits.keys()[rng.below(@street.visits.size)]
  reply = @street.reply_to(asker, "who")
  var expected = "", known = List<(Text, Text)>()
  for name in @totals.keys() {
    if @street.visits.has(name) { continue }
    if is_between {
      expected.add("{name} is a stand-in.\n")
    } else {
      opening = "{name} is a stand-in, and knows about "
      about = (reply.cut_text(opening).1 else panic("{name} isn't listed")).cut('.').0
      expected.add("{opening}{about}.\n")
      known.push((name, copy about))
    }

    if @shunned.has((name, asker)) { expected.add("{name} isn't talking to {asker}.\n") }
  }

  expect reply.cut('\n').1 == expected
  known
}

// Takes the clock's next step, and returns what it sent the watcher.
fn Model.step(edit self) -> Text {
  for name in @street.visits.keys() { expect not @street.sent_to(name).contains("fibbed") }
  @street.step()
  @street.sent_to("Zed")
}

// Adds up the scores in the results, and returns the totals as they should be listed.
fn Model.add_scores(edit self, results: Str) -> Text {
  for line in results.lines() {
    if line.words().list() is [name, score, _, "knew", ..] {
      @totals.get_or_insert(name, 0) += score.to_int() else panic("a score is a number")
    }
  }

  ranked = @totals.entry_list().sorted_by(entry => -entry.value)
  ranked.map(entry => "{entry.key} {entry.value}").join(", ")
}

fn Model.check_grudges(edit self, results: Str) {
  fibs = @tales.filter(tale => not results.contains(" {tale.about} would go on turn {tale.turn}\n"))
  @shunned = Set.of(fibs.map(tale => (tale.stand_in, tale.speaker)))
  @tales = []
  for name in players {
    if not @street.visits.has(name) { continue }
    sore =
      @totals.keys().filter(other => @shunned.has((other, name)) and not @street.visits.has(other))
    whispers = sore.map(other => "{other} whispers: You fibbed to me. No swaps tomorrow.\n")
    expect @street.sent_to(name) == results + whispers.join("")
  }
}

test "whatever its players do, a week keeps its totals, its grudges and its time" (seed: u64) {
  var model = Model.new(each(3, 5), seed), rng = random.new(seed)
  for tomorrow in ["Tuesday", "Wednesday", "Thursday", "Friday", "Saturday"] {
    var results = "", known = Set<(Text, Text)>()
    while not results.contains("=== SUPPER ===") {
      if rng.below(2) == 0 { model.act(false, edit rng) }
      known.extend(model.ask_who(false, edit rng))
      results = model.step()
    }

    for (name, about) in known {
      expect results.lines()
        .any(line => line.starts_with("  {name} ") and line.contains(" knew that {about} "))
    }

    totals = model.add_scores(results)
    if tomorrow == "Saturday" {
      best = model.totals.values().max()
      winners = model.totals.keys().filter(name => model.totals.get(name) == best)
      verb = if winners.size == 1 { "wins" } else { "share" }
      expect results.contains("!\nThe week: {totals}.\n{winners.join(" and ")} {verb} the week!\n")
      for name in model.street.visits.keys() {
        expect not model.street.sent_to(name).contains("fibbed")
      }

      break
    }

    expect results.ends_with("!\nWeek so far: {totals}.\n{tomorrow} starts in 15s.\n")
    model.check_grudges(results)
    ended = model.street.now
    for _ in 0..14 {
      model.street.now += 1s
      model.act(true, edit rng)
      _ = model.ask_who(true, edit rng)
      model.street.tick_at(model.street.now)
    }

    opening = model.step()
    expect model.street.now == ended + 15s
    is_off = model.street.visits.size == 1
    expect opening.starts_with(
      if is_off { "All the players have gone" } else { "\n=== {tomorrow.upper_ascii()} ===" }
    )
    if is_off { break }
  }

  expect model.street.due() is none
}

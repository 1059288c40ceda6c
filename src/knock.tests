// Coming back with a knock, and how long one lasts.
import random { Rng }
import ./command { Refusal }
import ./harness { TestStreet, street_dealt, street_with }
import ./street { Luck }

test "a player who's indoors comes back to their score" {
  var street = street_dealt(:game, ["Ann", "Bob"], [9, 1, 9, 9])
  _ = street.finish_turn()
  score = street.evening().game.score(1) else panic("Bob goes in on turn 1")
  street.leave("Bob")
  street.knock_as("Bob")
  screen = street.sent_to("Bob")
  expect screen.contains("At the table: Bob {score}.") and not screen.contains("Choose")
  expect street.sent_to("Ann") == "Bob has gone.\nBob is back.\n"
}

test "a player who's back while a turn is told is waited for in the next" {
  var street = street_with(["Ann", "Bob"])
  street.type_line("Ann", "start")
  street.leave("Bob")
  street.step()
  street.knock_as("Bob")
  expect street.sent_to("Bob").starts_with("The water's still running.")
  _ = street.finish_turn()
  expect street.sent_to("Bob").contains("Choose within 60s")
  expect street.due() == street.evening().deadline()
}

// In the rest, people come, go, knock and play one game after another at random. A plain model,
// which knows only the text that they're sent, says whose knock should work.

// There are more than a game can seat, and some are names that stand-ins have too.
const names: List<Text> = ["Ann", "Bob", "Mo", "Pip", "Dot", "Gus", "Cy", "Di", "Ed", "Flo"]

data Model {
  street: TestStreet,
  players: List<Text> = [],         // those with a seat in the game that's on
  knocks: Map<Text, Text> = Map(),  // the knocks that should work
  given: List<(Text, Text)> = [],   // every name and knock that there has been
}

fn Model.act(edit self, crowd: Size, edit rng: Rng) {
  name = names[rng.below(crowd)]
  match rng.below(8) {
    0 | 1 | 2 => @street.admit(name, @knocks.get(name)) catch Refusal(_) {}
    3 | 4 => if @street.visits.has(name) { @street.leave(name) }
    5 => @start(name, "start 8", edit rng)
    6 => @start(name, "week 8", edit rng)
    else => for _ in 0..rng.below(500) {
      if @street.is_playing() { @street.step() }
    }
  }
}

fn Model.start(edit self, starter: Str, line: Str, edit rng: Rng) {
  knocks = List.filled_by(8, _ => Knock(rng.below(possible_knocks)))
  luck = Luck { seed: u64(rng.below(1000)), knocks }
  @street.type_on(@street.visits.get(starter) else return, line, luck) catch Refusal(_) { return }
  @players = []
  for name in @street.visits.keys() {
    text = @street.sent_to(name)
    is_dealt_in = text.contains("{name} (you)")
    expect text.count("Your knock is ") == if is_dealt_in { 1 } else { 0 }
    knock = copy (text.cut_text("Your knock is ").1 else continue).cut('.').0
    @players.push(name)
    if @knocks.get(name) is some(kept) {
      expect knock == kept
    } else {
      expect not @given.any(((_, earlier)) => earlier == knock)
      @knocks[name] = knock
      @given.push((name, knock))
    }
  }
}

// Tries a greeting on a copy of the street. Returns the line to play, if it's let in.
fn Model.try_greeting(self, name: Str, knock: Text? = none) -> Text? {
  var trial = copy @street
  trial.admit(name, knock) catch Refusal(_) { return none }
  roll_call(edit trial, name)
}

fn roll_call(edit street: TestStreet, name: Str) -> Text {
  reply = street.reply_to(name, "who")
  expect reply.starts_with("On the street: ")
  copy reply.cut('\n').0
}

test "a knock works until its player has gone and has no seat, and nothing else gets their name" (
  seed: u64,
) {
  crowd = each(2, 4, names.size)
  var model = Model { street: street_with(names[..crowd]) }, rng = random.new(seed)
  for _ in 0..40 {
    model.act(crowd, edit rng)
    model.street.now += 1s  // That keeps within the limit on arrivals.
    if not model.street.is_playing() { model.players = [] }
    held = model.street.visits.keys() + model.players
    model.knocks.retain((name, _) => held.has(name))
    for name in model.street.visits.keys() {
      expect not model.street.sent_to(name).contains("Your knock")
    }

    for (name, knock) in copy model.given {
      works = model.knocks.get(name) == knock
      line = model.try_greeting(name, knock)
      expect (line is not none) == works
      if works and model.street.visits.has(name) {
        expect line == roll_call(edit model.street, name)
      }

      if works { expect model.try_greeting(knock) is none }
    }

    anothers = model.knocks.values().first()
    for name in held {
      expect model.try_greeting(name) is none
      if anothers != model.knocks.get(name) { expect model.try_greeting(name, anothers) is none }
    }
  }
}

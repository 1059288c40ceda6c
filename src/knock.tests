// People come, go, knock and play one game after another at random. A plain model, which knows only
// the text that they're sent, says whose knock should work.
import random { Rng }
import ./command { Greeting, Refusal }
import ./evening { Pace }
import ./outboxes { Visit }
import ./street { Luck, Street }

// There are more than a game can seat, and some are names that stand-ins have too.
const names: List<Text> = ["Ann", "Bob", "Mo", "Pip", "Dot", "Gus", "Cy", "Di", "Ed", "Flo"]

data Model {
  street: Street,
  now: MonotonicTime,
  visits: Map<Text, Visit> = Map(),  // those whose connections look open
  players: List<Text> = [],          // those with a seat in the game that's on
  knocks: Map<Text, Text> = Map(),   // the knocks that should work
  given: List<(Text, Text)> = [],    // every name and knock that there has been
}

fn Model.sent_to(edit self, name: Str) -> Text {
  @street.outboxes.collect(@visits.get(name) else panic("{name} is away")).text
}

fn Model.act(edit self, crowd: Size, edit rng: Rng) {
  name = names[rng.below(crowd)]
  match rng.below(8) {
    0 | 1 | 2 => {
      greeting = Greeting { name, knock: @knocks.get(name) }
      @visits[name] = @street.admit(greeting, @now) catch Refusal(_) { return }
    }
    3 | 4 => @street.leave(@visits.swap_remove(name) else return)
    5 => @start(name, :start(8), edit rng)
    6 => @start(name, :week(8), edit rng)
    else => for _ in 0..rng.below(500) {
      @now = max(@now, @street.due() else break)
      @street.tick(@now)
    }
  }
}

fn Model.start(edit self, starter: Str, typed: command.Command, edit rng: Rng) {
  knocks = List.filled_by(8, _ => Knock(rng.below(possible_knocks)))
  luck = Luck { seed: u64(rng.below(1000)), knocks }
  @street.obey(@visits.get(starter) else return, typed, @now, luck) catch Refusal(_) { return }
  @players = []
  for name in @visits.keys() {
    text = @sent_to(name)
    is_dealt_in = text.contains("{name} (you)")
    expect text.count("Your knock is ") == if is_dealt_in { 1 } else { 0 }
    knock = copy (text.cut_text("Your knock is ").1 else continue).cut('.').0
    @players.push(name)
    if @knocks.get(name) is some(kept) {
      expect knock == kept
    } else {
      expect not @given.any(((_, earlier)) => earlier == knock)
      @knocks[name] = knock
      @given.push((name, knock))
    }
  }
}

// Tries a greeting on a copy of the street. Returns the line to play, if it's let in.
fn Model.try_greeting(self, greeting: Greeting) -> Text? {
  var trial = copy @street
  roll_call(edit trial, trial.admit(greeting, @now) catch Refusal(_) { return none }, @now)
}

fn roll_call(edit street: Street, visit: Visit, now: MonotonicTime) -> Text {
  _ = street.outboxes.collect(visit)
  street.obey(visit, :who, now, Luck { seed: 0, knocks: [] }) catch _ { panic("who was refused") }
  copy street.outboxes.collect(visit).text.cut('\n').0
}

test "a knock works until its player has gone and has no seat, and nothing else gets their name" (
  seed: u64,
) {
  crowd = each(2, 4, names.size)
  now = Clock.monotonic()
  var model = Model { street: Street.new(Pace { turn: 60s, pause: 1s }, now), now }
  var rng = random.new(seed)
  for name in names[..crowd] {
    model.visits[name] = model.street.admit(Greeting { name }, now)
  }

  for _ in 0..40 {
    model.act(crowd, edit rng)
    model.now += 1s  // That keeps within the limit on arrivals.
    if model.street.due() is none { model.players = [] }
    held = model.visits.keys() + model.players
    model.knocks.retain((name, _) => held.has(name))
    for name in model.visits.keys() { expect not model.sent_to(name).contains("Your knock") }

    for (name, knock) in copy model.given {
      works = model.knocks.get(name) == knock
      line = model.try_greeting(Greeting { name, knock })
      expect (line is not none) == works
      if works and model.visits.get(name) is some(visit) {
        expect line == roll_call(edit model.street, visit, model.now)
      }

      if works { expect model.try_greeting(Greeting { name: knock }) is none }
    }

    anothers = model.knocks.values().first()
    for name in held {
      expect model.try_greeting(Greeting { name }) is none
      if anothers != model.knocks.get(name) {
        expect model.try_greeting(Greeting { name, knock: anothers }) is none
      }
    }
  }
}

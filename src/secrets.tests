// Overheard news is true, and nothing else gives away a choice, a whisper or a supper time. Most of
// these compare two games that differ in one secret.
import ./harness { TestStreet, street_dealt, street_with }

// Starts a game of Ann, Bob, Cy and a stand-in, with Zed watching. Then Ann types `lines`.
fn street_after_ann_types(lines: [Text]) -> TestStreet {
  var street = street_with(["Ann", "Bob", "Cy"])
  street.type_line("Ann", "start 4")
  street.admit("Zed")
  for line in lines {
    street.type_line("Ann", line.replace("STAND_IN", street.line_up()[3]))
  }

  street
}

// Returns all that `outsider` can find out in a turn in which Ann types `lines`.
fn seen_by(outsider: Str, lines: [Text]) -> Text {
  var street = street_after_ann_types(lines)
  for line in ["look", "who"] { street.type_line(outsider, line) }
  street.type_line("Bob", "move hydrant")
  street.sent_to(outsider)
}

test "what others see doesn't depend on my choice or my whispers" {
  secret = each("poke up", "scoop up", "move hydrant", "w cy bob goes on 8", "w STAND_IN i go on 8")
  outsider = each("Bob", "Zed")
  expect seen_by(outsider, ["pack", secret]) == seen_by(outsider, ["pack"])
  expect seen_by(outsider, ["poke up"]) == seen_by(outsider, ["pack"])
}

test "a whisper between people leaves no trace for others, to the end of the game" {
  (listener, outsider) = each(("Cy", "Bob"), ("Cy", "Zed"), ("Zed", "Bob"))
  var loud = street_after_ann_types([]), quiet = street_after_ann_types([])
  while loud.is_playing() {
    loud.type_line("Ann", "whisper {listener} bob goes on 8")
    quiet.type_line("Ann", "")  // That keeps her from daydreaming, as the whisper does.
    loud.step()
    quiet.tick_at(loud.now)
  }

  expect loud.sent_to(listener).contains("Ann whispers: bob goes on 8")
  expect loud.sent_to(outsider) == quiet.sent_to(outsider)
}

test "the news that each player is shown comes true, and is never about them" (seed: u64) {
  names: List<Text> = ["Ann", "Bob", "Cy"]
  var street = street_with(names)
  street.type_line("Ann", "start {each(3, 8)}", seed)
  street.finish_game()

  for name in names {
    text = street.sent_to(name)
    news = text.lines().filter(line => line.starts_with("You overheard: "))
    words = news[0].trim_suffix(".").words().list()
    (about, turn) = (words[2], words[words.size - 1])
    expect about != name and news.all(line => line.contains(": {about} gets"))

    (before_shout, after_shout) = text.cut_text("*** {about} goes in with")
    expect after_shout is not none
    expect before_shout.split_text("=== TURN ").last()?.starts_with("{turn} ") == true
  }
}

// Ann, Bob, Mo and Pip go in on those turns, and Zed watches. Each overheard about the next one.
fn watched_game(suppers: [Int], seed: u64) -> TestStreet {
  var street = street_dealt(:game, ["Ann", "Bob"], suppers, seed: seed)
  street.admit("Zed")
  street
}

test "what stand-ins say aloud doesn't depend on the times that they overheard" (seed: u64) {
  [sooner, later] = [8, 12].map(turn => {
    var street = watched_game([turn, 9, 9, turn], seed)
    for _ in 0..5 { _ = street.finish_turn() }
    street.sent_to("Zed").lines().filter(line => line.contains(" says: ")).join("\n")
  }) else panic("there are two games")

  expect sooner.lines().size == 2 and sooner == later
}

type SupperTurn = Int where 7 <= it <= 12

// The secret is Bob's supper time, which Ann overheard, or Mo's, which Bob did.
test "until the shout, only its one hearer can tell when a child will be called in" (
  turns: [SupperTurn; 4],
  seed: u64,
) {
  (child, outsiders) = each((1, ["Bob", "Zed"]), (2, ["Ann", "Zed"]))
  var suppers = turns.map(turn => Int(turn))
  var sooner = watched_game(suppers, seed)
  suppers[child] += each(1, 5)
  var later = watched_game(suppers, seed)

  shout = "*** {sooner.line_up()[child]} goes in with"
  for step in 0..1000 {
    for name in outsiders {
      for line in ["look", "who", "help", ["pack", "scoop up", "poke up", "move oak"][step % 4]] {
        expect sooner.sent_to(name) == later.sent_to(name)
        expect sooner.reply_to(name, line) == later.reply_to(name, line)
      }
    }

    expect later.due() == sooner.due()
    sooner.step()
    later.step()
    texts = outsiders.map(name => sooner.sent_to(name))
    if texts[0].contains(shout) { return }
    expect texts == outsiders.map(name => later.sent_to(name))
  }

  panic("there was no shout")
}

import random
import ./fixtures { game_on }
import ./gutter { Gutter }
import ./harness { street_with }

const names: List<Text> = ["Ann", "Bob", "Cy"]

test "the invitation to start mentions a week" {
  var street = street_with(["Ann"])
  expect street.sent_to("Ann").contains("type week")
}

test "help explains giving a supper time, coming back, a week and who" {
  var street = street_with(["Ann"])
  reply = street.reply_to("Ann", "help")
  expect reply.contains("NAME goes on turn NUMBER")
  expect reply.contains("connect again and type your name and then your knock")
  expect reply.contains("week plays five")
  expect reply.contains("who lists the people, and the stand-ins")
  expect reply.contains("which of them aren't talking to you")
}

// Plays a game to its end. Each child scores 2 cups for each turn that they stay out.
fn results_with_suppers(turns: [Int]) -> List<Text> {
  var played = game_on(Gutter.new([20, 20, 20], 0), [0, 1, 2], turns)
  while not played.is_over() { _ = played.play([:pack, :pack, :pack], 2) }
  results(played, names).trim().lines().map(line => copy line)
}

test "the results list the best score first, and it wins" {
  expect results_with_suppers([3, 5, 1]) == [
    "=== SUPPER === The street is empty, and it's still raining.",
    "  Bob         10 cups   knew that Cy would go on turn 1",
    "  Ann          6 cups   knew that Bob would go on turn 5",
    "  Cy           2 cups   knew that Ann would go on turn 3",
    "Bob had the biggest puddle, and wins!",
  ]
}

test "equal best scores share the win, and equal lower ones don't" {
  expect results_with_suppers([4, 1, 4]).last() == "Ann and Cy tie for the biggest puddle!"
  expect results_with_suppers([2, 2, 2]).last() == "Ann and Bob and Cy tie for the biggest puddle!"
  expect results_with_suppers([1, 1, 4]).last() == "Cy had the biggest puddle, and wins!"
}

// Returns the lines under the board on that turn, 15 seconds after it opened. Ann goes in on turn
// 1, Bob on turn 3 and Cy on turn 4.
fn under_the_board(turn_number: Int, reader: Size?) -> List<Text> {
  dealt = game_on(Gutter.new([20, 20, 20], 0), [0, 1, 2], [1, 3, 4])
  now = Clock.monotonic()
  pace = evening.Pace { turn: 60s, pause: 1s }
  var shown = Evening.new(names, dealt, pace, random.new(1), now)
  while shown.game.turn < turn_number or not shown.is_choosing() { _ = shown.advance(now) }
  if reader is some(child) { shown.wake(child) }  // Typing `look` does that too.
  screen = turn(shown, reader, now + 15s)
  (screen.cut_text("down the drain").1 else "").trim().lines().map(line => copy line)
}

const prompt = "Choose within 45s: pack, scoop up|down, poke up|down|mine, or move STOP."

test "a screen has its reader's news until it comes true, and asks only those outside to choose" {
  expect under_the_board(1, 0)
    == ["You overheard: Bob gets called in at the end of turn 3.", prompt]
  expect under_the_board(1, 2)
    == ["You overheard: Ann gets called in at the end of THIS turn.", prompt]
  expect under_the_board(1, none) == []
  expect under_the_board(2, 0)[1..] == ["You overheard: Bob gets called in at the end of turn 3."]
  expect under_the_board(3, 0)[1..]
    == ["You overheard: Bob gets called in at the end of THIS turn."]
  expect under_the_board(2, 2)[1..] == [prompt]
}

fn week_of(evenings: [[Size; 3]]) -> Week {
  dealt = game_on(Gutter.new([20, 20, 20], 0), [0, 1, 2], [7, 7, 7])
  var played = Week.new(3)
  for scores in evenings { played.add_evening(game.ended_with(dealt, scores)) }
  played
}

test "totals add up, and are listed best first, with ties in line-up order" {
  expect totals(week_of([[20, 36, 20]]), names) == "Week so far: Bob 36, Ann 20, Cy 20."
  expect totals(week_of([[20, 36, 20], [16, 0, 17]]), names)
    == "Week so far: Cy 37, Ann 36, Bob 36."
}

test "the biggest total wins the week, however many evenings the others won" {
  played = week_of([[2, 1, 0], [2, 1, 0], [2, 1, 0], [0, 1, 9], [2, 1, 0]])
  expect week_results(played, names) == "The week: Cy 9, Ann 8, Bob 5.\nCy wins the week!"
}

test "equal best totals share the week, even if they're nothing" {
  expect week_results(week_of([[1, 0, 1]; 5]), names)
    == "The week: Ann 5, Cy 5, Bob 0.\nAnn and Cy share the week!"
  expect week_results(week_of([[0, 0, 0]; 5]), names)
    == "The week: Ann 0, Bob 0, Cy 0.\nAnn and Bob and Cy share the week!"
}

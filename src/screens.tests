import ./games { game_on }
import ./gutter { Gutter }

const names: List<Text> = ["Ann", "Bob", "Cy"]

// Plays a game to its end. Each child scores 2 cups for each turn that they stay out.
fn results_with_suppers(turns: [Int]) -> List<Text> {
  var played = game_on(Gutter.new([20, 20, 20], 0), [0, 1, 2], turns)
  while not played.is_over() { _ = played.play([:pack, :pack, :pack], 2) }
  results(played, names).trim().lines().map(line => copy line)
}

test "the results list the best score first, and it wins" {
  expect results_with_suppers([3, 5, 1]) == [
    "=== SUPPER === The street is empty, and it's still raining.",
    "  Bob         10 cups   knew that Cy would go on turn 1",
    "  Ann          6 cups   knew that Bob would go on turn 5",
    "  Cy           2 cups   knew that Ann would go on turn 3",
    "Bob had the biggest puddle, and wins!",
  ]
}

test "equal best scores share the win, and equal lower ones don't" {
  expect results_with_suppers([4, 1, 4]).last() == "Ann and Cy tie for the biggest puddle!"
  expect results_with_suppers([2, 2, 2]).last() == "Ann and Bob and Cy tie for the biggest puddle!"
  expect results_with_suppers([1, 1, 4]).last() == "Cy had the biggest puddle, and wins!"
}

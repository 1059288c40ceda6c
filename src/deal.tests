test "every child's supper is overheard by exactly one other, and comes when they heard" (
  seed: u32,
) {
  count = each(3..=8)
  var rng = random.new(seed)
  var dealt = new_game(count, edit rng)
  news = List.filled_by(count, child => dealt.news(child))
  expect news.map(item => item.child).sorted() == List.filled_by(count, i => i)
  expect news.all(item => item.turn >= first_supper_turn)
  expect dealt.keeper_of(0) is none

  while not dealt.is_over() {
    due = news.filter(item => item.turn == dealt.turn).map(item => item.child).sorted()
    expect dealt.play(List.filled(count, game.Action.pack), weather(edit rng).cups).called_in == due
  }
}

test "no turn is a certain supper time" {
  var rng = random.new(1)
  turns = List.filled_by(20_000, _ => supper_turn(edit rng))
  for turn in first_supper_turn..15 {
    share = 100 * turns.count(each => each == turn) / turns.count(each => each >= turn)
    expect 10 <= share <= 60
  }
}

test "the odds of a shout are 1 in 4 on turn 7, then 1 in 3, and then 1 in 2" {
  var rng = random.new(1)
  turns = List.filled_by(20_000, _ => supper_turn(edit rng))
  (turn, percent) = each((6, 0), (7, 25), (8, 33), (9, 50), (10, 50))
  share = 100 * turns.count(each => each == turn) / turns.count(each => each >= turn)
  expect (share - percent).abs() <= 2
}

test "a child's seat doesn't tell who they overheard about" {
  var rng = random.new(1)
  overheard = List.filled_by(100, _ => new_game(4, edit rng).news(0).child)
  expect Set.of(overheard).size == 3
}

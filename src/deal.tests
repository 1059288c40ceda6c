test "every child's supper is overheard by exactly one other, and comes when they heard" (
  seed: u32,
) {
  count = each(3..=8)
  var rng = random.new(seed)
  var dealt = new_game(count, edit rng)
  news = List.filled_by(count, child => dealt.news(child))
  expect news.map(item => item.child).sorted() == List.filled_by(count, i => i)
  expect news.all(item => item.turn >= first_supper_turn)
  expect dealt.keeper_of(0) is none

  while not dealt.is_over() {
    due = news.filter(item => item.turn == dealt.turn).map(item => item.child).sorted()
    expect dealt.play(List.filled(count, game.Action.pack), weather(edit rng).cups).called_in == due
  }
}

test "no turn is a certain supper time" {
  var rng = random.new(1)
  turns = List.filled_by(20_000, _ => supper_turn(edit rng))
  for turn in first_supper_turn..15 {
    share = 100 * turns.count(each => each == turn) / turns.count(each => each >= turn)
    expect 10 <= share <= 60
  }
}

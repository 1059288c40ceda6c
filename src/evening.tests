const pace = Pace { turn: 60s, pause: 1s }

fn evening_of(people: [Text], child_count: Size) -> Evening {
  var rng = random.new(1)
  dealt = deal.new_game(child_count, edit rng)
  Evening.new(people, dealt, pace, rng, Clock.monotonic())
}

fn with_ann_and_bob() -> Evening { evening_of(["Ann", "Bob"], 3) }

fn Evening.wait(self) -> Duration { @due() - @since }

fn Evening.finish_turn(edit self) -> Cue {
  loop {
    cue = @advance(@due())
    if cue is not :beat(_) { return cue }
  }
}

test "a turn waits until everyone has chosen" {
  var evening = with_ann_and_bob()
  evening.choose(0, :pack)
  expect evening.wait() == 60s
  evening.choose(1, :pack)
  expect evening.wait() == 1s
}

test "a silent player is waited for once, and then not until they're back" {
  var evening = with_ann_and_bob()
  evening.choose(0, :pack)
  expect evening.finish_turn() == :new_turn
  expect evening.game.gutter.dams[evening.game.stop_of(1)].wall > 3

  evening.choose(0, :pack)
  expect evening.wait() == 1s
  evening.wake(1)
  expect evening.wait() == 60s
}

test "a disconnected player isn't waited for at all" {
  var evening = with_ann_and_bob()
  evening.choose(0, :pack)
  evening.hand_over(1)
  expect evening.wait() == 1s
}

test "leaving doesn't make a turn longer, even if a pause is longer than a turn" {
  var evening = with_ann_and_bob()
  evening.pace = Pace { turn: 1s, pause: 5s }
  evening.choose(0, :pack)
  evening.hand_over(1)
  expect evening.wait() == 1s
}

test "a game in which nobody types anything still ends" {
  var evening = with_ann_and_bob()
  _ = evening.finish_turn()
  expect evening.wait() == 15s
  while evening.finish_turn() is :new_turn { expect evening.wait() <= 15s }
  expect evening.game.is_over()
}

test "stand-ins never have a person's name" {
  people = copy stand_in_names[..each(1..=8)]
  evening = evening_of(people, 8)
  expect Set.of(evening.names).size == 8
}

// Changes what everyone went in with, once they're all indoors.
pub fn set_scores(edit evening: Evening, scores: [Size]) {
  evening.game = game.ended_with(evening.game, scores)
}

pub fn set_names(edit evening: Evening, names: [Text]) { evening.names = copy names }

test "each evening of a week is dealt afresh, down to whether a stand-in fibs" {
  var evening = with_ann_and_bob(), deals = Set<List<Int>>(), fibs = 0
  for _ in 0..30 {
    deals.add(
      List.filled_by(3, child => 10 * evening.game.news(child).turn + evening.game.stop_of(child))
    )
    reply = evening.confide(0, 2, "you go on {evening.supper_of(2)}")
    expect reply.starts_with("Thanks.")
    if not reply.contains("turn {evening.game.news(2).turn}.") { fibs += 1 }
    while evening.finish_turn() is :new_turn {}
    evening = evening.tomorrow(evening.due())
  }

  expect deals.size >= 28 and 3 <= fibs <= 18
}

fn Evening.supper_of(self, child: Size) -> Int {
  news = List.filled_by(@seats.size, listener => @game.news(listener))
  news.first_where(heard => heard.child == child)?.turn else panic("every supper is overheard")
}

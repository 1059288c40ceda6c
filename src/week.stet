// The cups that add up over five evenings. Children are known by their place in the line-up.
import ./game { Game }

pub const days: List<Text> = ["Monday", "Tuesday", "Wednesday", "Thursday", "Friday"]

pub type Week {
  pub readonly finished: Size,  // how many evenings have had their results
  pub readonly totals: List<Size>,
}

pub fn Week.new(child_count: Size) -> Week {
  claim result.finished == 0
  claim result.totals.size == child_count and every total in result.totals { total == 0 }

  Week { finished: 0, totals: List.filled(child_count, Size(0)) }
}

pub fn Week.is_over(self) -> Bool { @finished >= days.size }

// The day that's being played or, between evenings, the one that's next.
pub fn Week.day(self) -> Str { days[@finished] }

// One more evening has finished, and each total has grown by just that child's score in it.
pub spec fn adds_scores(was: Week, now: Week, played: Game) -> Bool {
  now.finished == was.finished + 1
    and now.totals.size == was.totals.size == played.child_count()
    and every child, total in now.totals {
      played.score(child) is some(score) and total == was.totals[child] + score
    }
}

pub fn Week.add_evening(edit self, played: Game) {
  require played.child_count() == @totals.size
  proved require played.is_over()
  claim adds_scores(old self, self, played)

  @totals = List.filled_by(@totals.size, child => {
    @totals[child] + (played.score(child) else panic("everyone is indoors"))
  })

  @finished += 1
}

// Every child, with the best total first, and ties in line-up order.
pub fn Week.ranking(self) -> List<Size> {
  List.filled_by(@totals.size, child => Size(child)).sorted_by(child => -@totals[child])
}

pub fn Week.winners(self) -> List<Size> {
  // A child wins unless somebody has a bigger total.
  claim every child, total in @totals {
    result.has(child) == every theirs in @totals { theirs <= total }
  }

  best = @totals.max()
  var children = List<Size>()
  for child, total in @totals {
    if total == best { children.push(child) }
  }

  children
}

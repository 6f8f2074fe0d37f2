import random
import ./drawn_mines { Shape, draw_mine }

fn is_close(a: Figures, b: Figures) -> Bool {
  gaps = List.filled_by(a.machines.size, at => a.machines[at] - b.machines[at]) + [a.mine - b.mine]
  gaps.all(gap => gap.abs() < 1e-12)
}

test "a tracker agrees with a fresh forecast, whatever changes it has followed or refused" {
  shape = each(Shape.all)
  var rng = random.new(u64(Int(shape)))
  mine = draw_mine(shape, 7, edit rng)
  var stock = mine.parts.map(_ => 1), refusals = 0
  goals = Goals { target: goal.rounded(Forecast(mine, full_intervals, stock).availability()) }
  var tracker = GoalTracker(mine, goals, stock)
  for _ in 0..60 {
    var next = copy stock
    if rng.chance(0.5) {
      for _ in 0..rng.between(1, 5) { next[rng.below(7)] = rng.below(4) }
      tracker.follow(next)
      stock = next
    } else {
      part = rng.below(7)
      next[part] = rng.below(4)
      is_allowed = goals.are_met(Forecast(mine, full_intervals, next).figures())
      expect tracker.try_stock(part, next[part]) == is_allowed
      if is_allowed { stock = next } else { refusals += 1 }
    }

    expect is_close(tracker.figures, Forecast(mine, full_intervals, stock).figures())
  }

  expect refusals > 0
}

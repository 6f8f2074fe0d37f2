import random
import ./drawn_mines { Shape, draw_mine }

test "a cache agrees with a fresh forecast, whichever orders it has seen" {
  shape = each(Shape.all)
  var rng = random.new(u64(Int(shape)))
  mine = draw_mine(shape, 6, edit rng)
  var stock = mine.parts.map(_ => 1)
  var cache = ForecastCache(mine, stock)
  for _ in 0..100 {
    for _ in 0..rng.between(1, 3) { stock[rng.below(6)] = rng.below(3) }
    found = cache.figures(stock)
    fresh = Forecast(mine, full_intervals, stock).figures()
    expect (found.mine - fresh.mine).abs() < 1e-12
    for kind, share in fresh.machines { expect (found.machines[kind] - share).abs() < 1e-12 }
  }
}

test "an order that it has seen before takes little work" {
  var rng = random.new(1)
  mine = draw_mine(each(Shape.all), 6, edit rng)
  var cache = ForecastCache(mine, mine.parts.map(_ => 0))
  for pieces in [1, 2] { _ = cache.figures(mine.parts.map(_ => pieces)) }
  before = cache.work
  _ = cache.figures(mine.parts.map(_ => 1))
  expect cache.work - before < before / 50
}

import random
import ./drawn_mines { Shape, draw_mine }
import ./samples { example_mine, mine_of }

test "the blame goes to the seal when pumps wait for it, and to the workshop when they don't" {
  mine = mine_of(
    ["Truck,4,"],
    ["Pump,1,1,1,,,5,", "Seal,1,1,1,,,,"],
    ["Truck,Pump,1,0", "Pump,Seal,1,3"],
  )

  expect of(mine, Forecast(mine, 96, [1, 2]))[0]
    is Cause { part: 1, reason: :scrapped, held_up: :repair_of(0), .. }
  expect of(mine, Forecast(mine, 96, [1, 40]))[0]
    is Cause { part: 0, reason: :in_repair, held_up: :machine(0), .. }
}

test "a mine where nothing fails has no causes" {
  mine = mine_of(["Truck,4,"], ["Belt,1,1,1,,,,"], ["Truck,Belt,1,0"])
  expect of(mine, Forecast(mine, 96, [0])).is_empty()
}

test "the causes add up to the downtime, whatever the stock" (seed: u64) {
  mine = example_mine()
  var rng = random.new(seed)
  forecast = Forecast(mine, 12, mine.parts.map(_ => rng.below(6) * rng.below(6)))
  causes = of(mine, forecast)
  expect (causes.sum(cause => cause.lost) + forecast.availability() - 1).abs() < 1e-9
  expect causes.is_sorted_by(cause => -cause.lost)
}

test "a part that's never short gets no blame, and the rest make up the downtime" (
  shape: Shape,
  seed: u64,
) {
  var rng = random.new(seed)
  mine = draw_mine(shape, 6, edit rng)
  stock = mine.parts.map(_ => if rng.chance(0.3) { 1000 } else { rng.below(3) })
  forecast = Forecast(mine, 12, stock)
  causes = of(mine, forecast)
  expect causes.all(cause => stock[cause.part] < 1000 or cause.lost < 1e-9)
  expect (causes.sum(cause => cause.lost) + forecast.availability() - 1).abs() < 1e-9
}

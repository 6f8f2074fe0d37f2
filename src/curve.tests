import random
import ./drawn_mines { Shape, draw_limits, draw_mine }
import ./hand_order { best_by_hand, draw_hungry_mine, draw_short_limits }
import ./order { no_limits }
import ./samples { example_mine, floors_header, mine_of }

test "the curve rises from the essentials to the order, close to what each budget would buy" {
  mine = example_mine()
  limits = Load { price: 400_000, weight: 20_000 }
  order = search.choose_order(mine, limits)
  points = up_to(mine, order).points
  expect points.size == 11
  expect points[0].order.total == Load { price: 26_200, weight: 901 }
    and points[10].order.total == order.total
  for at in 1..points.size {
    expect points[at].order.total.price > points[at - 1].order.total.price
      and points[at].order.total.is_within(limits)
    expect points[at].figures.mine > points[at - 1].figures.mine
  }

  for point in [points[1], points[4], points[7]] {
    searched = search.choose_order(mine, Load { ..limits, price: point.order.total.price })
    expect (
      Forecast(mine, full_intervals, searched.stock()).availability() - point.figures.mine
    ).abs() < 0.01
  }
}

test "an order of nothing, or of one pack, has no repeated points" {
  mine = mine_of(["Truck,1,"], ["Belt,1,10,1,,,,"], ["Truck,Belt,1,1"])
  (limits, size) = each((Load { price: 0, weight: 9 }, 1), (Load { price: 10, weight: 9 }, 2))
  expect up_to(mine, search.choose_order(mine, limits)).points.size == size
}

test "the example's curve leaves out 266,160.00, which buys less than 224,590.00" {
  mine = example_mine()
  points = up_to(mine, search.choose_order(mine, Load { price: 300_000, weight: 12_000 })).points
  prices = points.map(point => point.order.total.price)
  expect prices.size == 10 and prices.last_items(3) == [212_860, 224_590, 293_040]
}

fn forecast_for(mine: Mine, order: Order) -> F64 {
  Forecast(mine, full_intervals, order.stock()).availability()
}

test "each point's figure is its own order's forecast, and the last is as good as the search's" {
  set_time_limit(120s)
  shape = each(Shape.all)
  var rng = random.new(u64(Int(shape)))
  for _ in 0..10 {
    mine = draw_mine(shape, rng.between(3, 7), edit rng)
    searched = search.choose_order(mine, draw_limits(mine, edit rng))
    curve = up_to(mine, searched)
    for point in curve.points { expect point.figures.mine == forecast_for(mine, point.order) }
    expect forecast_for(mine, curve.order()) >= forecast_for(mine, searched)
  }
}

test "a point far below the order shares its money between supplies that can't last the year" {
  mine = mine_of(
    ["Mill,1,"],
    ["Ball,1,1,0,,,,", "Bit,1,50,0,,,,"],
    ["Mill,Ball,1,500000", "Mill,Bit,1,10000"],
  )

  // A year of both costs a million.
  points = up_to(mine, search.choose_order(mine, Load { price: 1_100_000, weight: 0 })).points
  expect points.size == 11
  for point in points {
    expect point.figures.mine > min(F64(point.order.total.price) / 1e6, 1) - 0.025
  }
}

test "on mines that can't afford a year's supplies, each point is about as good as a planner's" {
  set_time_limit(120s)
  shape = each(Shape.all)
  var rng = random.new(u64(Int(shape)))
  for _ in 0..3 {
    mine = draw_hungry_mine(shape, edit rng)
    limits = draw_short_limits(mine, edit rng)
    for point in up_to(mine, search.choose_order(mine, limits)).points {
      by_hand = best_by_hand(mine, Load { ..limits, price: point.order.total.price })
      expect point.figures.mine > by_hand - 0.03
    }
  }
}

fn order_of(mine: Mine, packs: [Int]) -> Order {
  var order = Order.of_essentials(mine.parts.map(part => part.supply), no_limits)
  for part, count in packs { order.add(part, count) }
  order
}

fn packs_of(curve: Curve) -> List<List<Int>> {
  curve.points.map(point => point.order.lines.map(line => Int(line.packs)))
}

test "the curve runs from the cheapest way to meet a floor, though the order meets it another way" {
  mine = mine_of(
    ["Truck,1,10,", "Fan,1,,42"],
    ["Tire,1,20,1,,,,", "Belt,1,100,1,,,,", "Hose,1,60,1,,,,"],
    ["Truck,Tire,1,5", "Fan,Belt,1,2", "Fan,Hose,1,0.5"],
    floors_header,
  )

  curve = between(mine, Goals(mine, none), order_of(mine, [0, 0, 1]), order_of(mine, [2, 1, 0]))
  expect packs_of(curve) == [[0, 0, 1], [1, 0, 1], [2, 0, 1], [3, 0, 1]]
}

test "the curve ends at the first point that reaches the target" {
  mine = mine_of(["Truck,1,"], ["Belt,1,10,1,,,,"], ["Truck,Belt,1,1"])
  curve = between(mine, Goals(mine, 97.67), order_of(mine, [0]), order_of(mine, [5]))
  expect packs_of(curve) == [[0], [1], [2]]
}

test "an order that's cheaper than the one to start from is the whole curve" {
  mine = mine_of(["Truck,1,,50"], ["Belt,1,10,1,,,,"], ["Truck,Belt,1,1"], floors_header)
  curve = between(mine, Goals(mine, none), order_of(mine, [3]), order_of(mine, [2]))
  expect packs_of(curve) == [[2]]
}

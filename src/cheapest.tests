import random
import ./drawn_mines { Shape, draw_limits, draw_mine }
import ./every_order { Asked, draw_goals, every_outcome, meets }
import ./forecast { Forecast, full_intervals }
import ./goal { Goal }
import ./samples { mine_of }

fn essentials_of(mine: Mine) -> Order {
  Order.of_essentials(mine.parts.map(part => part.supply), no_limits)
}

fn packs_for(mine: Mine, target: Goal) -> List<Int>? {
  order = try without_limits(mine, Goals(mine, target), essentials_of(mine))
  order.lines.map(line => Int(line.packs))
}

test "the cheapest pack that's enough is taken, though another is better value" {
  mine = mine_of(
    ["Truck,1,"],
    ["Belt,1,100,5,,,,", "Hose,1,60,20,,,,"],
    ["Truck,Belt,1,2", "Truck,Hose,1,0.5"],
  )

  expect packs_for(mine, 42.42) == [0, 1] and packs_for(mine, 42.43) == [1, 0]
}

test "of two equally cheap orders, the more available is taken, even by a free pack" {
  mine = mine_of(
    ["Truck,1,"],
    ["Hose,1,100,1,,,,", "Belt,1,100,1,,,,", "Rag,100,0,1,,,,"],
    ["Truck,Belt,1,2", "Truck,Hose,1,0.5", "Truck,Rag,1,0.01"],
  )

  expect packs_for(mine, 40) == [0, 1, 1]
}

test "none is found if the cost is too large to count" {
  mine = mine_of(["Truck,1,"], ["Belt,1,92233720368547758.07,1,,,,"], ["Truck,Belt,1,1"])
  expect packs_for(mine, 80) == [1] and packs_for(mine, 95) is none
}

test "on small mines of every shape, the order is the cheapest one or close to it" {
  set_time_limit(120s)
  asked = each(Asked.all)
  var rng = random.new(u64(Int(asked))), excesses = List<F64>()
  for at in 0..120 {
    mine = draw_mine(Shape.all[at % Shape.all.size], rng.between(3, 6), edit rng)
    outcomes = every_outcome(mine, draw_limits(mine, edit rng))
    goals = draw_goals(outcomes[rng.below(outcomes.size)].figures, asked, edit rng)
    order = try without_limits(mine, goals, essentials_of(mine))
    expect meets(Forecast(mine, full_intervals, order.stock()).figures(), goals)

    cheaper = every_outcome(mine, Load { ..no_limits, price: order.total.price })
    least = try cheaper.filter(other => meets(other.figures, goals)).map(it => it.load.price).min()
    if least < order.total.price { excesses.push(F64(order.total.price) / F64(least) - 1) }
  }

  expect excesses.size <= 1
}

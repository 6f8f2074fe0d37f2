import random
import ./drawn_mines { Shape, draw_limits, draw_mine }
import ./every_order { Asked, draw_goals, every_outcome, meets }
import ./forecast { Forecast, full_intervals }
import ./goal { Goal }
import ./samples { floors_header, mine_of, with_caps }

fn essentials_of(mine: Mine) -> Order {
  Order.of_essentials(mine.parts.map(part => part.supply), no_limits)
}

fn packs_for(mine: Mine, target: Goal) -> List<Int>? {
  order = try without_limits(mine, Goals(mine, target), essentials_of(mine))
  order.lines.map(line => Int(line.packs))
}

test "the cheapest pack that's enough is taken, though another is better value" {
  mine = mine_of(
    ["Truck,1,"],
    ["Belt,1,100,5,,,,", "Hose,1,60,20,,,,"],
    ["Truck,Belt,1,2", "Truck,Hose,1,0.5"],
  )

  expect packs_for(mine, 42.42) == [0, 1] and packs_for(mine, 42.43) == [1, 0]
}

test "of two equally cheap orders, the more available is taken, even by a free pack" {
  mine = mine_of(
    ["Truck,1,"],
    ["Hose,1,100,1,,,,", "Belt,1,100,1,,,,", "Rag,100,0,1,,,,"],
    ["Truck,Belt,1,2", "Truck,Hose,1,0.5", "Truck,Rag,1,0.01"],
  )

  expect packs_for(mine, 40) == [0, 1, 1]
}

test "none is found if the cost is too large to count" {
  mine = mine_of(["Truck,1,"], ["Belt,1,92233720368547758.07,1,,,,"], ["Truck,Belt,1,1"])
  expect packs_for(mine, 80) == [1] and packs_for(mine, 95) is none
}

test "on small mines of every shape, the order is the cheapest one" {
  set_time_limit(120s)
  asked = each(Asked.all)
  var rng = random.new(u64(Int(asked))), excesses = List<F64>()
  for at in 0..120 {
    mine = draw_mine(Shape.all[at % Shape.all.size], rng.between(3, 6), edit rng)
    outcomes = every_outcome(mine, draw_limits(mine, edit rng))
    goals = draw_goals(outcomes[rng.below(outcomes.size)].figures, asked, edit rng)
    order = try without_limits(mine, goals, essentials_of(mine))
    expect meets(Forecast(mine, full_intervals, order.stock()).figures(), goals)

    cheaper = every_outcome(mine, Load { ..no_limits, price: order.total.price })
    least = try cheaper.filter(other => meets(other.figures, goals)).map(it => it.load.price).min()
    if least < order.total.price { excesses.push(F64(order.total.price) / F64(least) - 1) }
  }

  expect excesses.is_empty()
}

fn cheapest_within(mine: Mine, goals: Goals, limits: Load) -> Order? {
  essentials = Order.of_essentials(mine.parts.map(part => part.supply), limits)
  within_limits(mine, goals, essentials, without_limits(mine, goals, essentials), known: none)
}

test "a dearer pack is taken if the cheapest is too heavy" {
  mine = mine_of(
    ["Truck,1,"],
    ["Belt,1,100,5,,,,", "Hose,1,60,20,,,,"],
    ["Truck,Belt,1,2", "Truck,Hose,1,0.5"],
  )

  (limits, total) = each<(Load, Load?)>(
    (Load { price: 60, weight: 20 }, Load { price: 60, weight: 20 }),
    (Load { price: 100, weight: 19.999 }, Load { price: 100, weight: 5 }),
    (Load { price: 99.99, weight: 19.999 }, none),
    (Load { price: 1000, weight: 4.999 }, none),
  )

  expect cheapest_within(mine, Goals(mine, 40), limits)?.total == total
}

test "on small mines where weight runs out first, the order is the cheapest one" {
  set_time_limit(120s)
  asked = each(Asked.all)
  var rng = random.new(u64(Int(asked))), too_heavy = 0, not_best = 0
  for at in 0..120 {
    // The cheaper a pack is, the more it weighs.
    var mine = draw_mine(Shape.all[at % Shape.all.size], rng.between(3, 6), edit rng)
    for edit part in mine.parts {
      part.supply.pack.weight = Kilograms.units(70_000 - 10 * part.supply.pack.price.units)
    }

    limits = Load { ..draw_limits(mine, edit rng), price: 10_000 }

    // Only the best few orders meet these goals.
    outcomes = every_outcome(mine, limits).sorted_by(outcome => -outcome.figures.mine)
    goals = draw_goals(outcomes[rng.below(min(outcomes.size, 3))].figures, asked, edit rng)
    lifted = try without_limits(mine, goals, essentials_of(mine))
    if lifted.total.weight <= limits.weight { continue }

    too_heavy += 1
    least = outcomes.filter(other => meets(other.figures, goals)).map(it => it.load.price).min()
    if cheapest_within(mine, goals, limits)?.total.price != least { not_best += 1 }
  }

  expect too_heavy >= 15 and not_best == 0
}

test "when supplies needn't last the year, they go to the floor and then to the cheapest machine" {
  set_time_limit(120s)
  mine = mine_of(
    ["Crusher,1,,20", "Mill,1,,", "Kiln,1,,"],
    ["Liner,1,30,0,,,,", "Ball,1,1,0,,,,", "Bit,1,50,0,,,,", "Brick,1,4,0,,,,"],
    ["Crusher,Liner,1,10000", "Mill,Ball,1,50000", "Mill,Bit,1,1000", "Kiln,Brick,1,50000"],
    floors_header,
  )

  // A fifth of a year of the crusher costs 60,000, and seven tenths of the mill 70,000.
  order = try without_limits(mine, Goals(mine, 30), essentials_of(mine))
  expect order.total.price < 132_000
}

test "a target goes to another machine, when a capped subpart makes the cheapest one dear" {
  set_time_limit(120s)
  mine = mine_of(
    ["Mill,1,", "Kiln,1,"],
    ["Drum,1,40,0,,,0,", "Ball,1,1,0,,,,", "Bit,1,9,0,,,,", "Brick,1,5,0,,,,", "Burner,1,15,0,,,,"],
    [
      "Mill,Drum,1,0", "Drum,Ball,1,10000", "Mill,Bit,1,10000", "Kiln,Brick,1,10000",
      "Kiln,Burner,1,10000",
    ],
  )

  // A tenth of a year of the mill costs 10,000, and six tenths of the kiln 120,000.
  capped = with_caps(mine, [("Ball", 1000)])
  order = try without_limits(capped, Goals(capped, 35), essentials_of(capped))
  expect order.total.price < 132_000
}

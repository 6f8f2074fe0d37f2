import ./samples { mine_of, with_caps }

// Three cheap packs meet a target of 44, and weigh 149 kg. So does one of Pump, at 45 kg.
fn trucks() -> Mine {
  mine_of(
    ["Truck,2,"],
    ["Belt,1,60,3,,,,", "Pump,2,613,45,,,,", "Pin,1,43,102,,,,", "Liner,1,19,44,,,,"],
    ["Truck,Belt,1,0.11", "Truck,Pump,1,1.48", "Truck,Pin,1,0.52", "Truck,Liner,1,1.02"],
  )
}

fn packs_for(mine: Mine, aim: Aim, limits: Load) -> List<Int>? {
  nothing = Order.of_essentials(mine.parts.map(part => part.supply), limits)
  order = try best_order(mine, Goals(mine, 44), aim, limits, nothing)
  order.lines.map(line => Int(line.packs))
}

test "starting from nothing, it finds the best order for its aim, if any meets the goals" {
  (aim, limits, packs) = each<(Aim, Load, List<Int>?)>(
    (:cheapest, Load { price: 1000, weight: 149 }, [1, 0, 1, 1]),
    (:cheapest, Load { price: 1000, weight: 45 }, [0, 1, 0, 0]),
    (:cheapest, Load { price: 1000, weight: 44.999 }, none),
    (:most_available, Load { price: 700, weight: 92 }, [1, 1, 0, 1]),
    (:most_available, Load { price: 121.99, weight: 149 }, none),
  )

  expect packs_for(trucks(), aim, limits) == packs
}

test "it keeps to the caps and the minimums" {
  var mine = with_caps(trucks(), [("Pin", 0)])
  mine.parts[0].supply.minimum = 2
  expect packs_for(mine, :cheapest, Load { price: 1000, weight: 90 }) == [2, 1, 0, 0]
}

test "a mine with no parts gets an empty order" {
  expect packs_for(mine_of(["Truck,1,"], [], []), each(Aim.all), no_limits) == []
}

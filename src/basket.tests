import ./goal { Goal }
import ./order { Price }
import ./samples { floors_header, mine_of }

// Its forecast has only 13 checkpoints, as a large mine's does.
fn coarse_basket(mine: Mine, goals: Goals, limits: Load) -> Basket {
  essentials = Order.of_essentials(mine.parts.map(part => part.supply), limits)
  Basket.with_intervals(mine, essentials, goals, 12)
}

// The generator counts for nothing in the mine's availability, but it has a floor.
fn basket_for(target: Goal?, budget: Price) -> Basket {
  mine = mine_of(
    ["Truck,1,1e300,", "Generator,1,1e-300,95"],
    ["Tire,1,100,10,,,,", "Brush,1,100,2,,,,"],
    ["Truck,Tire,1,3", "Generator,Brush,1,1"],
    floors_header,
  )

  coarse_basket(mine, Goals(mine, target), Load { price: budget, weight: 1000 })
}

fn Basket.packs(self) -> List<Int> { @order.lines.map(line => Int(line.packs)) }

fn Basket.reach(edit self) -> Bool {
  @fill_to_goals(Stakes(@forecast, :each_machine, :at_least([13, 13])), Tariff(@order.room(), 1))
}

test "filling to the goals serves floors first, whatever the importance, and stops when it's done" {
  (target, budget, is_met, packs) = each<(Goal?, Price, Bool, List<Int>)>(
    (none, 5000, true, [0, 2]),
    (89.35, 5000, true, [3, 2]),
    (89.36, 5000, true, [4, 2]),
    (89.35, 400, false, [2, 2]),
  )

  var basket = basket_for(target, budget)
  expect basket.reach() == is_met and basket.packs() == packs
}

test "nothing is squeezed out for a part that's at its cap" {
  var mine = mine_of(["Truck,1,"], ["Tire,1,100,1,,,,", "Belt,1,100,1,,,,"], ["Truck,Tire,1,3"])
  mine.parts[0].supply.cap = 0
  var basket = coarse_basket(mine, Goals {}, Load { price: 100, weight: 1 })
  basket.add(1, 1)
  expect not basket.squeeze_in(0, :useful) and basket.packs() == [0, 1]
}

test "a pack that a goal needs isn't trimmed, tidied away or squeezed out" {
  var basket = basket_for(89.35, 1000)
  basket.add(0, 5)
  basket.add(1, 5)
  basket.trim(1000)
  expect basket.packs() == [3, 2]

  basket.remove_needless(Stakes(basket.forecast, :whole_mine, :as_forecast))
  basket.set_limits(Load { price: 500, weight: 1000 })
  expect not basket.squeeze_in(0, :useful) and basket.packs() == [3, 2]
}

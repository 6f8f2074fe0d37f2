import ./mine { Mine }
import ./order { Order, no_limits }
import ./samples { mine_of }

fn turns_for(mine: Mine, aim: Aim) -> Turns {
  essentials = Order.of_essentials(mine.parts.map(part => part.supply), no_limits)
  Turns(Basket(mine, essentials), aim, Tariff { per_price: 1, per_kilogram: 0 })
}

test "the dearest part goes first, and the turns end once a whole round has made no progress" {
  mine = mine_of(["Truck,1,"], ["Lamp,1,5,1,,,,", "Pump,1,90,1,,,,", "Belt,1,20,1,,,,"], [])
  var turns = turns_for(mine, each(Aim.all)), parts = List<Size>()
  while turns.next() is some([_, _, :one_less(part)]) {
    parts.push(part)
    if parts.size == 2 { turns.note_progress() }
  }

  expect parts == [1, 2, 0, 1, 2]
}

test "sharing a part leaves fewer turns for saving money, which asks about each of its machines" {
  (uses, for_saving) = each(("Truck,Belt,1,1", 10_310), ("Truck,Belt,1,1\nMill,Belt,1,1", 5155))
  mine = mine_of(["Truck,1,", "Mill,1,"], ["Belt,1,20,1,,,,"], [uses])
  expect turns_for(mine, :cheapest).most == for_saving
  expect turns_for(mine, :most_available).most == 30_928
}

import ./mine { Mine }
import ./order { Load, Order, Price }
import ./samples { mine_of }

fn rationing_for(mine: Mine, price: Price) -> Rationing {
  order = Order.of_essentials(mine.parts.map(part => part.supply), Load { price, weight: 1 })
  Rationing(Basket(mine, order, 96))
}

test "the machine that's cheaper to run is supplied first, counting the parts inside its parts" {
  mine = mine_of(
    ["Crusher,1,", "Mill,1,"],
    ["Pump,1,1,0,,,0,", "Seal,1,30,0,,,,", "Ball,1,10,0,,,,"],
    ["Crusher,Pump,1,0", "Pump,Seal,1,100", "Mill,Ball,1,100"],
  )

  // That's a year of balls and half a year of seals.
  rationing = rationing_for(mine, 2500)
  expect (rationing.reach() - 0.75).abs() < 0.01
  expect rationing.runs_for(0.25) == [1, 49] and rationing.runs_for(0.75) == [49, 97]
}

test "a supply that's bought for one machine keeps another that shares it running too" {
  mine = mine_of(
    ["Mill,1,", "Regrind,1,"],
    ["Ball,1,1,0,500,,,"],
    ["Mill,Ball,1,1000", "Regrind,Ball,1,1000"],
  )

  expect (rationing_for(mine, 500).reach() - 0.5).abs() < 0.02
}

test "a machine gets its first runs, however dear they are and however low the aim" {
  mine = mine_of(
    ["Crusher,1,", "Mill,1,"],
    ["Liner,1,30,0,,,,", "Ball,1,10,0,,,,"],
    ["Crusher,Liner,1,100", "Mill,Ball,1,100"],
  )

  order = Order.of_essentials(mine.parts.map(part => part.supply), Load { price: 2500, weight: 1 })
  rationing = Rationing(Basket(mine, order, 96), first_runs: [49, 0])
  expect rationing.runs_for(0) == [49, 0] and rationing.runs_for(0.5) == [49, 49]
}

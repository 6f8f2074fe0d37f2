import ./mine { Mine }
import ./order { Load, Order, Price }
import ./samples { mine_of, with_caps }

fn rationing_for(mine: Mine, price: Price) -> Rationing {
  order = Order.of_essentials(mine.parts.map(part => part.supply), Load { price, weight: 1 })
  Rationing(Basket(mine, order))
}

test "the machine that's cheaper to run is supplied first, counting the parts inside its parts" {
  mine = mine_of(
    ["Crusher,1,", "Mill,1,"],
    ["Pump,1,1,0,,,0,", "Seal,1,30,0,,,,", "Ball,1,10,0,,,,"],
    ["Crusher,Pump,1,0", "Pump,Seal,1,100", "Mill,Ball,1,100"],
  )

  // That's a year of balls and half a year of seals.
  rationing = rationing_for(mine, 2500)
  expect (rationing.reach() - 0.75).abs() < 0.01
  expect rationing.runs_for(0.25) == [1, 49] and rationing.runs_for(0.75) == [49, 97]
}

test "a supply that's bought for one machine keeps another that shares it running too" {
  mine = mine_of(
    ["Mill,1,", "Regrind,1,"],
    ["Ball,1,1,0,500,,,"],
    ["Mill,Ball,1,1000", "Regrind,Ball,1,1000"],
  )

  expect (rationing_for(mine, 500).reach() - 0.5).abs() < 0.02
}

test "a machine gets its first runs, however dear they are and however low the aim" {
  mine = mine_of(
    ["Crusher,1,", "Mill,1,"],
    ["Liner,1,30,0,,,,", "Ball,1,10,0,,,,"],
    ["Crusher,Liner,1,100", "Mill,Ball,1,100"],
  )

  order = Order.of_essentials(mine.parts.map(part => part.supply), Load { price: 2500, weight: 1 })
  rationing = Rationing(Basket(mine, order), first_runs: [49, 0])
  expect rationing.runs_for(0) == [49, 0] and rationing.runs_for(0.5) == [49, 49]
}

fn crusher_and_mill() -> Mine {
  mine_of(
    ["Crusher,1,", "Mill,1,"],
    ["Liner,1,3,0,,,,", "Drum,1,10,0,,,0,", "Ball,10,10,0,1000,,,", "Lamp,1,1,0,,,,"],
    ["Crusher,Liner,1,10000", "Mill,Drum,1,0", "Drum,Ball,1,10000", "Mill,Lamp,1,0.1"],
  )
}

test "a machine isn't supplied beyond the day when a cap stops it" {
  // That's half a year of balls, with those on hand, and then half a year of liners. The balls run
  // out just at the 49th checkpoint.
  rationing = rationing_for(with_caps(crusher_and_mill(), [("Ball", 400), ("Drum", 0)]), 19_000)
  expect (rationing.reach() - 0.5).abs() < 0.02 and rationing.runs_for(0.49) == [48, 48]
}

test "spare assemblies keep a machine running without a capped subpart, at their own price" {
  mine = with_caps(crusher_and_mill(), [("Ball", 400)])

  // The crusher's whole year is now cheaper than the mill's second half, which takes 5,000 drums.
  rationing = rationing_for(mine, 59_000)
  expect (rationing.reach() - 0.875).abs() < 0.02 and rationing.runs_for(0.76) == [97, 50]
}

test "a cap on a part that seldom fails doesn't stop its machine" {
  rationing = rationing_for(with_caps(crusher_and_mill(), [("Lamp", 0)]), 9100)
  expect rationing.runs_for(0.47)[1] > 85 and (rationing.reach() - 0.48).abs() < 0.01
}

import ./forecast { full_intervals }
import ./samples { mine_of }

fn on_day(mine: Mine, day: F64) -> List<PartDemand> {
  Demand(mine, [Checkpoint { day, weight: 1 }]).parts
}

fn is_close(a: F64, b: F64) -> Bool { (a - b).abs() < 1e-9 }

test "the checkpoints stand for the whole year, from its first moment to its last" {
  points = checkpoints(each(1, 12, full_intervals))
  expect points[0].day == 0 and points[points.size - 1].day == 365
  expect is_close(points.sum(point => point.weight), 1)
  expect is_close(points.sum(point => point.weight * point.day), 182.5)
}

test "scrap piles up all year, while the workshop levels off" {
  // That's one failure a day, and a fifth of them are scrapped.
  mine = mine_of(["Truck,5,"], ["Pump,1,1,1,,,10.5,20"], ["Truck,Pump,2,36.5"])
  (day, scrapped, in_repair) = each((0.0, 0.0, 0.0), (5.0, 1.0, 4.0), (365.0, 73.0, 8.4))
  pump = on_day(mine, day)[0]
  expect is_close(pump.failures, 365)
  expect is_close(pump.scrapped[0], scrapped) and is_close(pump.in_repair[0], in_repair)
}

test "a subpart's failures fail its assembly, and only a repair calls for a new subpart" {
  mine = mine_of(
    ["Truck,1,"],
    ["Pump,1,1,1,,,65,50", "Seal,1,1,1,,,,"],
    ["Truck,Pump,2,10", "Pump,Seal,5,36.5"],
  )

  parts = on_day(mine, 365)
  expect is_close(parts[0].failures, 20 + 365)
  expect is_close(parts[1].failures, (365 - 65) / 2)
}

test "a common part is shared by how often each user calls for it" {
  mine = mine_of(
    ["Truck,3,", "Mill,1,"],
    ["Seal,1,1,1,,,,", "Pump,1,1,1,,,30,"],
    ["Truck,Seal,1,1", "Mill,Pump,1,0", "Pump,Seal,1,1"],
  )

  (day, share) = each((20.0, 1.0), (200.0, 0.75))
  parts = on_day(mine, day)
  expect is_close(parts[0].machines[0].shares[0], share)
  expect is_close(parts[1].waits[0].shares[0], 1 - share)
}

test "more failures than can be calculated are refused" {
  mine = mine_of(["Truck,2,"], ["Bolt,1,1,1,,,,"], ["Truck,Bolt,1,{each("6e8", "1e308")}"])
  expect on_day(mine, 1) fails TooManyFailures { part: "Bolt" }
}

test "the limit is a billion failures a year" {
  mine = mine_of(["Truck,1,"], ["Bolt,1,1,1,,,,"], ["Truck,Bolt,1,1000000000"])
  expect on_day(mine, 1)[0].failures == 1e9

  beyond = mine_of(["Truck,1,"], ["Bolt,1,1,1,,,,"], ["Truck,Bolt,1,1000000001"])
  expect on_day(beyond, 1) fails TooManyFailures { part: "Bolt" }
}

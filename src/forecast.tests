import random
import ./drawn_mines { Shape, draw_mine }
import ./plain_forecast { PlainForecast }
import ./samples { mine_of }
import ./simulated_year { simulate_years }
import ./stakes { Stakes }

fn is_close(a: F64, b: F64) -> Bool { (a - b).abs() < 0.0002 }

test "with no spares, a machine runs until its first failure" {
  mine = mine_of(["Truck,{each(1, 7)},"], ["Belt,1,1,1,,,,"], ["Truck,Belt,2,1.5"])
  expect is_close(Forecast(mine, full_intervals, [0]).availability(), (1 - (-3.0).exp()) / 3)
}

test "a shortage of what can't be repaired grows all year" {
  mine = mine_of(["Truck,4,"], ["Belt,1,1,1,,,,"], ["Truck,Belt,1,3"])
  expect is_close(Forecast(mine, full_intervals, [0]).average_shortage(0), 6)
}

test "a repair that takes no time only holds a machine up when its subpart is missing" {
  mine = mine_of(
    ["Truck,1,"],
    ["Pump,1,1,1,,,0,", "Seal,1,1,1,,,,"],
    ["Truck,Pump,1,5", "Pump,Seal,1,3"],
  )

  expect is_close(Forecast(mine, full_intervals, [0, 100]).availability(), 1)
  expect is_close(Forecast(mine, full_intervals, [0, 0]).availability(), (1 - (-3.0).exp()) / 3)
}

test "machines count by their number and their importance" {
  mine = mine_of(["Truck,3,", "Mill,1,9"], ["Belt,1,1,1,,,,"], ["Mill,Belt,1,1"])
  expect is_close(
    Forecast(mine, full_intervals, [0]).availability(),
    0.25 + 0.75 * (1 - (-1.0).exp()),
  )
}

// Three levels, with a bearing that's used at two of them and by both machines.
fn nested_mine() -> Mine {
  mine_of(
    ["Truck,4,", "Mill,1,"],
    ["Engine,1,1,1,,,20,10", "Pump,1,1,1,,,9.5,20", "Seal,1,1,1,,,,", "Bearing,1,1,1,,,30,50"],
    [
      "Truck,Engine,1,0.4",
      "Engine,Pump,2,0.2",
      "Pump,Seal,1,0.5",
      "Engine,Bearing,2,0.25",
      "Mill,Pump,1,1",
      "Mill,Bearing,4,0.5",
    ],
  )
}

test "the forecast agrees with a simulation of the mine" {
  stock: List<Int> =
    each([0, 0, 0, 0], [2, 2, 0, 9], [2, 2, 3, 2], [2, 2, 6, 4], [3, 4, 8, 5], [1, 1, 20, 20])
  forecast = Forecast(nested_mine(), full_intervals, stock).machine_availabilities()
  simulated = simulate_years(nested_mine(), stock, 4000).availabilities
  for kind in 0..2 { expect (forecast[kind] - simulated[kind]).abs() < 0.02 }
}

fn has_shared_part(mine: Mine) -> Bool {
  fittings =
    mine.machines.flat_map(machine => machine.parts) + mine.parts.flat_map(part => part.subparts)
  fittings.size > mine.parts.size
}

test "on mines of every shape, the forecast agrees with a simulation" {
  set_time_limit(120s)
  shape = each(Shape.all)
  var rng = random.new(u64(Int(shape))), gaps = List<F64>()
  for _ in 0..15 {
    mine = draw_mine(shape, rng.between(2, 5), edit rng)

    // From no spares up to a year's failures, so that repairs often wait.
    failures = Demand(mine, []).parts.map(need => need.failures.ceil().to_int_clamped(0, 100))
    stock = failures.map(count => rng.between(0, count))
    forecast = Forecast(mine, full_intervals, stock)
    simulated = simulate_years(mine, stock, 60_000)

    // Chance alone moves the simulation's availability by about 0.001. The method adds an error of
    // its own when it divides a shortage among those who share a part, as the next test shows.
    (slack, shortage_slack) = if has_shared_part(mine) { (0.025, 0.05) } else { (0.005, 0.02) }
    for part, shortage in simulated.shortages {
      expect (forecast.average_shortage(part) - shortage).abs() < shortage_slack * max(1, shortage)
    }

    for kind, availability in forecast.machine_availabilities() {
      gaps.push((availability - simulated.availabilities[kind]).abs())
      expect gaps[gaps.size - 1] < slack
    }
  }

  expect gaps.sum() / F64(gaps.size) < 0.002
}

// README.md quotes these figures. A shortage is divided by who is calling for the part now, but
// with no stock, the truck's calls have been piling up for two months longer than the workshop's.
test "the forecast is too hopeful for a machine that shares an unstocked part with slow repairs" {
  (repair_days, seals, forecast, simulated) =
    each((60, 0, 70, 63), (60, 2, 88, 88), (180, 0, 75, 63))
  mine = mine_of(
    ["Truck,1,", "Mill,1,"],
    ["Pump,1,1,1,,,{repair_days},", "Seal,1,1,1,,,,"],
    ["Truck,Seal,1,1", "Mill,Pump,1,0", "Pump,Seal,1,4"],
  )

  stock: List<Int> = [2, seals]
  expect (100 * Forecast(mine, full_intervals, stock).machine_availabilities()[0]).round()
    == F64(forecast)
  expect (100 * simulate_years(mine, stock, 20_000).availabilities[0]).round() == F64(simulated)
}

// README.md quotes these figures. The assemblies' shortages are taken to be independent, but they
// all begin when the seals run out.
test "the forecast is too gloomy for a machine whose assemblies all wait for the same subpart" {
  var parts: List<Text> = ["Seal,1,1,1,,,,"], uses = List<Text>()
  for at in 0..10 {
    parts.push("Pump {at},1,1,1,,,0,")
    uses.append(["Mill,Pump {at},1,0", "Pump {at},Seal,1,2"])
  }

  mine = mine_of(["Mill,1,"], parts.map(row => row[..]), uses.map(row => row[..]))
  (seals, forecast, simulated) = each((15, 67, 78), (30, 100, 100))
  stock = List.filled_by(11, part => if part == 0 { seals } else { 0 })
  expect (100 * Forecast(mine, full_intervals, stock).availability()).round() == F64(forecast)
  expect (100 * simulate_years(mine, stock, 5000).availabilities[0]).round() == F64(simulated)
}

test "on mines of every shape, the forecast is what plain sums give" {
  shape = each(Shape.all)
  var rng = random.new(each(1..=20))
  mine = draw_mine(shape, rng.between(2, 6), edit rng)
  stock = mine.parts.map(_ => rng.below(5))
  forecast = Forecast(mine, 12, stock)
  plain = PlainForecast(mine, stock)
  losses = forecast.machine_losses()
  var running = 0.0
  for at, checkpoint in forecast.demand.checkpoints {
    for part, outlook in forecast.outlooks {
      expect (outlook.shortages[at].mean - plain.shortage(part, checkpoint.day)).abs() < 1e-7
    }

    for kind, machine in mine.machines {
      chance = plain.chance_running(kind, checkpoint.day)
      expect ((-losses[kind][at]).exp() - chance).abs() < 1e-7
      running += checkpoint.weight * chance * F64(machine.count) * machine.importance
    }
  }

  all = mine.machines.sum(machine => F64(machine.count) * machine.importance)
  expect (forecast.availability() - running / all).abs() < 1e-7
  for part, need in forecast.demand.parts {
    expect (need.failures - plain.failures(part)).abs() < 1e-7
  }
}

type Small = Int where 0 <= it <= 3

test "changing one part's stock gives the same forecast as starting afresh" (
  changes: List<(Small, Small)>,
) {
  var stock: List<Int> = [0, 0, 0, 0]
  var forecast = Forecast(nested_mine(), 4, stock)
  for (part, pieces) in changes {
    before = copy forecast.outlooks
    _ = Stakes(forecast, :whole_mine, :always).gain_from(edit forecast, part, pieces)
    expect forecast.outlooks == before

    forecast.set_stock(part, pieces)
    stock[part] = pieces
  }

  expect forecast.outlooks == Forecast(nested_mine(), 4, stock).outlooks
}

// The search and its comparison with every possible order both rely on this.
test "on mines of every shape, a changed stock is forecast and valued as a fresh one is" (
  shape: Shape,
  seed: u64,
) {
  var rng = random.new(seed)
  mine = draw_mine(shape, 6, edit rng)
  var stock = List.filled(6, 0)
  var forecast = Forecast(mine, 4, stock)
  stakes = Stakes(forecast, :whole_mine, :as_forecast)
  for _ in 0..5 {
    part = rng.below(6)
    stock[part] = rng.below(5)
    fresh = Forecast(mine, 4, stock)
    var gain = 0.0
    for kind, before in forecast.machine_losses() {
      for at, after in fresh.machine_losses()[kind] {
        gain += stakes.by_machine[kind][at] * (before[at] - after)
      }
    }

    expect (stakes.gain_from(edit forecast, part, stock[part]) - gain).abs() < 1e-9
    forecast.set_stock(part, stock[part])
    expect forecast.outlooks == fresh.outlooks
  }
}

import random { Rng }
import ./drawn_mines { Shape, draw_mine }
import ./forecast { full_intervals }
import ./mine { Fitting, Machine, Part }
import ./samples { example_mine, mine_of }
import ./simulated_year { simulate_years }

test "the blame goes to the seal when pumps wait for it, and to the workshop when they don't" {
  mine = mine_of(
    ["Truck,4,"],
    ["Pump,1,1,1,,,5,", "Seal,1,1,1,,,,"],
    ["Truck,Pump,1,0", "Pump,Seal,1,3"],
  )

  expect of(mine, Forecast(mine, full_intervals, [1, 2]))[0]
    is Cause { part: 1, reason: :scrapped, held_up: :repair_of(0), .. }
  expect of(mine, Forecast(mine, full_intervals, [1, 40]))[0]
    is Cause { part: 0, reason: :in_repair, held_up: :machine(0), .. }
}

test "a mine where nothing fails has no causes" {
  mine = mine_of(["Truck,4,"], ["Belt,1,1,1,,,,"], ["Truck,Belt,1,0"])
  expect of(mine, Forecast(mine, full_intervals, [0])).is_empty()
}

test "the causes add up to the downtime, whatever the stock" (seed: u64) {
  mine = example_mine()
  var rng = random.new(seed)
  forecast = Forecast(mine, 12, mine.parts.map(_ => rng.below(6) * rng.below(6)))
  causes = of(mine, forecast)
  expect (causes.sum(cause => cause.lost) + forecast.availability() - 1).abs() < 1e-9
  expect causes.is_sorted_by(cause => -cause.lost)
}

test "a part that's never short gets no blame, and the rest make up the downtime" (
  shape: Shape,
  seed: u64,
) {
  var rng = random.new(seed)
  mine = draw_mine(shape, 6, edit rng)
  stock = mine.parts.map(_ => if rng.chance(0.3) { 1000 } else { rng.below(3) })
  forecast = Forecast(mine, 12, stock)
  causes = of(mine, forecast)
  expect causes.all(cause => stock[cause.part] < 1000 or cause.lost < 1e-9)
  expect (causes.sum(cause => cause.lost) + forecast.availability() - 1).abs() < 1e-9
}

fn lost_by_part(mine: Mine, stock: [Int]) -> List<F64> {
  var lost = mine.parts.map(_ => 0.0)
  for cause in of(mine, Forecast(mine, full_intervals, stock)) { lost[cause.part] += cause.lost }
  lost
}

fn widest_gap(a: [F64], b: [F64]) -> F64 {
  List.filled_by(a.size, at => (a[at] - b[at]).abs()).max() else panic("a mine has parts")
}

// A mine with no assemblies, whose parts fail up to 30 times as often as draw_mine's.
fn draw_busy_mine(has_repairs: Bool, edit rng: Rng) -> Mine {
  var mine = draw_mine(:flat, rng.between(2, 5), edit rng)
  for edit machine in mine.machines {
    for edit fitting in machine.parts { fitting.failures_per_year *= (30.0).pow(rng.float()) }
  }

  for edit part in mine.parts {
    if has_repairs { part.repair_days *= F64(rng.between(1, 4)) } else { part.scrapped_share = 1 }
  }

  mine
}

// From no spares up to all that will be out of use at the end of the year.
fn draw_stock(mine: Mine, edit rng: Rng) -> List<Int> {
  Forecast(mine, 1, mine.parts.map(_ => 0)).outlooks.map(outlook => {
    rng.between(0, outlook.pipelines[1].mean.ceil().to_int_clamped(0, 1000))
  })
}

test "each part loses what it does in a simulation, where it's known which stopped the machine" {
  set_time_limit(120s)

  // Chance alone moves the simulation by up to about 0.005. With repairs, the approximation adds
  // more if several parts are nearly always short, since a long shortage really ends more slowly.
  (has_repairs, slack) = each((false, 0.007), (true, 0.05))
  var rng = random.new(each(0..3)), gaps = List<F64>()
  for _ in 0..15 {
    mine = draw_busy_mine(has_repairs, edit rng)
    stock = draw_stock(mine, edit rng)
    weights = Forecast(mine, 1, stock).machine_weights
    var simulated = mine.parts.map(_ => 0.0)
    for kind, shares in simulate_years(mine, stock, 10_000).lost {
      for part, share in shares { simulated[part] += weights[kind] * share }
    }

    gaps.push(widest_gap(lost_by_part(mine, stock), simulated))
  }

  expect gaps.all(gap => gap < slack) and gaps.sum() / F64(gaps.size) < 0.01
}

test "of supplies that run out within days of each other, the first gets all the blame" {
  var rng = random.new(each(0..20))
  var mine = mine_of(["Mill,1,"], ["A,1,1,1,,,,", "B,1,1,1,,,,", "C,1,1,1,,,,"], [])
  var days_apart: List<F64> = [0, 1.5, 3], stock = List<Int>()
  rng.shuffle(edit days_apart)
  first_day = 10 + 300 * rng.float()
  for part, later in days_apart {
    per_day = (10.0).pow(4 + 2 * rng.float())
    mine.machines[0].parts.push(Fitting { part, failures_per_year: 365 * per_day })
    stock.push((per_day * (first_day + later)).to_int_clamped(0, 1_000_000_000))
  }

  for part, lost in lost_by_part(mine, stock) { expect (lost > 0.0001) == (days_apart[part] == 0) }
}

test "subparts get about the same blame if they're reached through an assembly that's fixed at once" {
  var rng = random.new(each(0..30))
  var mine = draw_busy_mine(has_repairs: false, edit rng)
  mine.machines = [Machine { name: "Mill", parts: [] }]
  for part in 0..mine.parts.size {
    mine.machines[0].parts.push(Fitting { part, failures_per_year: (300.0).pow(rng.float()) })
  }

  stock = draw_stock(mine, edit rng)
  direct = lost_by_part(mine, stock)

  drum = mine.parts.size
  subparts = replace(edit mine.machines[0].parts, [Fitting { part: drum, failures_per_year: 0 }])
  mine.parts.push(Part { name: "Drum", supply: mine.parts[0].supply, scrapped_share: 0, subparts })
  mine.bottom_up.push(drum)
  expect widest_gap(direct, lost_by_part(mine, stock + [0])) < 0.1
}

test "causes that tie follow the order of parts.csv, however the sums are rounded" {
  (first, second) =
    each(("3,0.1", "1,0.3"), ("1,0.3", "3,0.1"), ("7,0.1", "1,0.7"), ("1,0.7", "7,0.1"))
  mine = mine_of(
    ["Truck,{each(1, 3)},"],
    ["Lamp,1,1,1,,,,", "Belt,1,1,1,,,,"],
    ["Truck,Belt,{first}", "Truck,Lamp,{second}"],
  )

  stock = List.filled(2, each(0, 1))
  expect of(mine, Forecast(mine, full_intervals, stock)).map(cause => cause.part) == [0, 1]
}

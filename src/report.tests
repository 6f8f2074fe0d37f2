import random { Rng }
import ./audit { rows_under }
import ./curve { up_to }
import ./demand
import ./samples { mine_of }
import ./search

fn pick(edit rng: Rng, choices: [Str]) -> Text { choices[rng.below(choices.size)] }

const most = "1000000000000000"

// Every cell is ordinary most of the time, and otherwise at an end of its range.
fn odd_mine(edit rng: Rng) -> Mine {
  var machines = List<Text>(), parts = List<Text>(), uses = List<Text>()
  for name in ["M", "N"] {
    count = pick(edit rng, ["1", "1", "2", "30"])
    machines.push("{name},{count},{pick(edit rng, ["", "3", "1e-300", "1e308"])}")
  }

  for name in ["A", "B", "C"] {
    cells: List<Text> = [
      name,
      pick(edit rng, ["1", "1", "1", "12", most]),
      pick(edit rng, ["0", "0.01", "7", "300", "92233720368547758.07"]),
      pick(edit rng, ["0", "0.001", "7", "300", "9223372036854775.807"]),
      pick(edit rng, ["", "", "1", "40", most]),
      pick(edit rng, ["", "", "", "", "", "", "", "", "2", most]),
      pick(edit rng, [",", "0,0", "1e-9,", "14,10", "364.5,", "1e300,100"]),
    ]

    parts.push(cells.join(","))
  }

  for pair in ["M,A", "N,A", "N,B", "N,C", "A,B", "A,C", "B,C"] {
    rate = pick(edit rng, ["0", "1e-300", "1e-12", "0.3", "2", "50"])
    if rng.chance(0.7) { uses.push("{pair},{pick(edit rng, ["1", "3"])},{rate}") }
  }

  mine_of(machines.map(row => row[..]), parts.map(row => row[..]), uses.map(row => row[..]))
}

test "any mine that can be read gets a report or a refusal" (seed: u64) {
  set_time_limit(120s)
  var rng = random.new(seed)
  mine = odd_mine(edit rng)
  amounts = [0, 1, 1_000_000, Int.max_value()]
  limits = Load {
    price: Money.units(amounts[rng.below(4)]),
    weight: Kilograms.units(amounts[rng.below(4)]),
  }

  text = of_plan(mine, up_to(mine, search.choose_order(mine, limits))) catch Refusal(refusal) {
    of_refusal(mine, limits, refusal)
  }

  expect not text.contains("NaN") and not text.contains("inf") and not text.contains("-")
}

fn try_odd_goals(take mine: Mine, edit rng: Rng) {
  choices: List<Goal?> = [none, none, 0.01, 50, 99, 100]
  for edit machine in mine.machines { machine.floor = choices[rng.below(choices.size)] }
  goals = Goals(mine, choices[rng.below(choices.size)])
  amounts = [0, 1, 1_000_000, Int.max_value()]
  limits = Load {
    price: Money.units(amounts[rng.below(4)]),
    weight: Kilograms.units(amounts[rng.below(4)]),
  }

  text = of_plan(mine, plan.make(mine, limits, goals), goals.target) catch e {
    match e {
      Refusal(refusal) => of_refusal(mine, limits, refusal)
      OutOfReach(missed) => {
        if missed.needed is some(needed) { expect plan.make(mine, needed, goals) succeeds }
        of_missed_goals(mine, goals, missed)
      }
      demand.TooManyFailures(_) => panic("no part fails that often")
    }
  }

  expect not text.contains("NaN") and not text.contains("inf") and not text.contains("-")
}

test "any goals get a report, a refusal, or amounts that are enough" (seed: u64) {
  set_time_limit(120s)
  var rng = random.new(seed)
  try_odd_goals(odd_mine(edit rng), edit rng)
}

test "so do any goals with any caps" (seed: u64) {
  set_time_limit(120s)
  var rng = random.new(seed)
  var mine = odd_mine(edit rng)
  choices: List<order.Packs?> = [none, 0, 1, 30, Int.max_value()]
  for edit part in mine.parts { part.supply.cap = choices[rng.below(choices.size)] }
  try_odd_goals(mine, edit rng)
}

// A truck with heavy parts, so that weight runs out before money. A few are used by the million.
fn heavy_mine(edit rng: Rng) -> Mine {
  var parts = List<Text>(), uses = List<Text>()
  for name in ["A", "B", "C", "D", "E", "F"] {
    pack = "{rng.between(1, 2)},{pick(edit rng, ["10", "20", "30", "150"])},{rng.between(1, 24)}"
    parts.push("{name},{pack},{rng.below(2)},{if rng.chance(0.1) { 1 } else { 0 }},,")
    rate = if rng.chance(0.05) { "1e6" } else { pick(edit rng, ["0.1", "0.3", "0.5", "1", "3"]) }
    uses.push("Truck,{name},1,{rate}")
  }

  mine_of(["Truck,{rng.between(1, 4)},"], parts.map(row => row[..]), uses.map(row => row[..]))
}

test "the whole report describes the curve's last point, against the limits that were given" {
  set_time_limit(120s)
  var rng = random.new(1)
  for _ in 0..300 {
    mine = heavy_mine(edit rng)
    limits = Load { price: Money(rng.between(500, 1000)), weight: Kilograms(rng.between(50, 80)) }
    report = of_plan(mine, up_to(mine, search.choose_order(mine, limits)))

    // Add up the printed order afresh.
    var stock = mine.parts.map(part => Int(part.supply.on_hand))
    var total = Load { price: 0, weight: 0 }
    for row in rows_under("ORDER", report) {
      part = try mine.parts.find_where(part => part.name == row[0])
      packs = try row[1].to_int()
      supply = mine.parts[part].supply
      stock[part] += packs * supply.pack_size
      total.price += supply.pack.price * packs
      total.weight += supply.pack.weight * packs
    }

    availability = percent(Forecast(mine, full_intervals, stock).availability())
    last = try rows_under("SPENDING", report).last()
    expect last[..3] == [money(total.price), weight_cell(total.weight), availability]
    expect rows_under("BY MACHINE", report)[0][3] == availability
    expect report.starts_with("Availability  {availability},")
    expect report.lines()[1..3] == [
      "Cost          {money(total.price)} of {money(limits.price)}",
      "Weight        {kilograms(total.weight)} of {kilograms(limits.weight)} kg",
    ]
  }
}

// The cells of the table of causes, for a mine with this stock.
fn cause_rows(mine: Mine, stock: [Int]) -> List<List<Text>> {
  table = cause_table(mine, Forecast(mine, full_intervals, stock))
  table.lines()[1..].map(line => {
    line.split_text("  ").filter(cell => not cell.is_blank()).map(cell => Text(cell.trim()))
  })
}

test "a cause names the machine or the repair that loses the most by it" {
  (mill, pump, held_up) = each(("2", "0.1", "Mill"), ("0.1", "2", "repairs of Pump"))
  mine = mine_of(
    ["Truck,1,", "Mill,1,", "Drill,1,"],
    ["Seal,1,1,1,,,,", "Pump,1,1,1,,,0,"],
    ["Truck,Seal,1,0.5", "Mill,Seal,1,{mill}", "Drill,Pump,1,0", "Pump,Seal,1,{pump}"],
  )

  expect cause_rows(mine, [0, 0]).map(row => copy row[..3]) == [["Seal", "used up", held_up]]
}

test "a cause is left out only if it would print as 0.00%" {
  // A part with no spares costs half its failure rate.
  mine = mine_of(
    ["Truck,1,"],
    ["Lamp,1,1,1,,,,", "Belt,1,1,1,,,,"],
    ["Truck,Lamp,1,0.000099", "Truck,Belt,1,0.000101"],
  )

  expect cause_rows(mine, [0, 0]) == [["Belt", "used up", "Truck", "0.000", "0.01%"]]
}

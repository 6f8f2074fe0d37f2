// Checks what the command prints against the mine that it was given. It works out each figure
// afresh from the printed packs, with none of the code that made the order or the report.
import ./demand
import ./drawn_mines { essential_load, load_of, packs_needed }
import ./forecast { full_intervals }
import ./goal { Goal }
import ./mine { Mine }
import ./order { Load, Supply }
import ./plain_forecast { PlainForecast }

fn words_of(lines: Str) -> List<List<Text>> {
  lines.lines().map(line => line.words().map(word => Text(word)))
}

// The words of each row of a section, below its headings.
pub fn rows_under(title: Str, report: Str) -> List<List<Text>> {
  (_, rest) = report.cut_text("{title}\n")
  (section, _) = (rest else panic("the report has that section")).cut_text("\n\n")
  words_of(section)[1..]
}

// So that the cells can be read as numbers.
fn without_commas(printed: Str) -> Text { printed.replace(",", "") }

fn number(cell: Str) -> F64 {
  cell.trim_suffix("%").to_float() else panic("the cell is a number")
}

fn load_cells(load: Load) -> List<Text> { ["{load.price}", "{load.weight}"] }

fn pack_load(supply: Supply, packs: Int) -> Load {
  Load { price: supply.pack.price * packs, weight: supply.pack.weight * packs }
}

// Whether a cell shows this value, rounded to so many places.
fn shows(cell: Str, value: F64, places: Int) -> Bool {
  (number(cell) - value).abs() < 0.5001 / 10.0.powi(places)
}

fn yearly_average(value_on: fn(F64) -> F64) -> F64 {
  demand.checkpoints(full_intervals).sum(checkpoint => checkpoint.weight * value_on(checkpoint.day))
}

// In percent, for each kind of machine.
fn availabilities(mine: Mine, plain: PlainForecast) -> List<F64> {
  List.filled_by(
    mine.machines.size,
    kind => 100 * yearly_average(day => plain.chance_running(kind, day)),
  )
}

fn overall(mine: Mine, availabilities: [F64]) -> F64 {
  var total = 0.0, weights = 0.0
  for kind, machine in mine.machines {
    total += availabilities[kind] * F64(machine.count) * machine.importance
    weights += F64(machine.count) * machine.importance
  }

  total / weights
}

// Checks every cell of the order, and returns the packs of each part.
fn audit_order(mine: Mine, report: Str) -> List<Int> {
  rows = rows_under("ORDER", report)
  packs = mine.parts.map(part => {
    row = rows.first_where(row => row[0] == part.name) else return 0
    row[1].to_int() else panic("packs are whole")
  })

  plain = PlainForecast(mine, mine.parts.map(_ => 0))  // Failures don't depend on the stock.
  var expected = List<List<Text>>()
  for at, part in mine.parts {
    supply = part.supply
    pieces = packs[at] * supply.pack_size
    expect packs[at] >= 0 and supply.on_hand + pieces >= supply.minimum
    expect if supply.cap is some(cap) { packs[at] <= cap }
    if packs[at] == 0 { continue }

    var row: List<Text> = [part.name, "{packs[at]}", "{pieces}", "{supply.on_hand}"]
    if supply.minimum > 0 { row.push("{supply.minimum}") }
    failures = rows[expected.size][row.size]
    expect shows(failures, plain.failures(at), 1)
    expected.push(row + [failures] + load_cells(pack_load(supply, packs[at])))
  }

  expect rows == expected
  packs
}

// The curve starts at the minimums, unless there are floors, and rises, within the limits, up to
// the order.
fn audit_curve(mine: Mine, limits: Load, total: Load, availability: F64, report: Str) {
  rows = rows_under("SPENDING", report)
  if mine.machines.all(machine => machine.floor is none) {
    expect rows[0][..2] == load_cells(essential_load(mine))
  }

  last = rows[rows.size - 1]
  expect last[..2] == load_cells(total) and shows(last[2], availability, 2)
  for at, row in rows {
    expect number(row[0]) <= number("{limits.price}")
      and number(row[1]) <= number("{limits.weight}")
    if at == 0 { continue }
    expect number(row[0]) > number(rows[at - 1][0]) and number(row[2]) >= number(rows[at - 1][2])
  }
}

// The worst come first, and together they make up the downtime, unless there are too many to show.
fn audit_causes(mine: Mine, plain: PlainForecast, availability: F64, report: Str) {
  rows = rows_under("DOWNTIME", report)
  lost = rows.map(row => number(row[row.size - 1]))
  expect rows.size <= 10 and lost.reversed().is_sorted() and lost.all(share => share > 0)

  // Each part has two causes, and each may be rounded or too small to show.
  rounding = 0.01 * F64(mine.parts.size)
  unexplained = 100 - availability - lost.sum()
  expect unexplained > -rounding and (unexplained < rounding or rows.size == 10)

  for row in rows {
    part = mine.parts.find_where(part => part.name == row[0]) else panic("the cause is a part")
    expect shows(row[row.size - 2], yearly_average(day => plain.shortage(part, day)), 3)
  }
}

// The report ends with the parts that are at their caps, and names no others.
fn audit_caps(mine: Mine, packs: [Int], report: Str) {
  var expected = List<Text>()
  for at, part in mine.parts {
    if part.supply.cap is some(cap) and packs[at] == cap {
      expected.push("{part.name} is at its cap of {cap}.\n")
    }
  }

  expect report.ends_with(expected.join("")) and report.count("its cap") == expected.size
}

pub fn audit_report(mine: Mine, limits: Load, printed: Str, target: Goal? = none) {
  report = without_commas(printed)
  packs = audit_order(mine, report)
  total = load_of(mine, packs)
  expect total.price <= limits.price and total.weight <= limits.weight

  on_hand = mine.parts.map(part => Int(part.supply.on_hand))
  stock =
    List.filled_by(packs.size, at => on_hand[at] + packs[at] * mine.parts[at].supply.pack_size)
  planned = PlainForecast(mine, stock)
  before = availabilities(mine, PlainForecast(mine, on_hand))
  after = availabilities(mine, planned)

  var summary = words_of(report)
  if target is some(goal) {
    expect summary.remove(1) == ["Target", "{goal}%"] and number(summary[0][1]) >= number("{goal}")
    expect rows_under("SPENDING", report).count(row => number(row[2]) >= number("{goal}")) == 1
  }

  expect shows(summary[0][1], overall(mine, after), 2)
    and shows(summary[0][3], overall(mine, before), 2)
  expect summary[1] == ["Cost", "{total.price}", "of", "{limits.price}"]
  expect shows(summary[2][1], F64(total.weight), 3) and shows(summary[2][3], F64(limits.weight), 3)

  var rows = rows_under("BY MACHINE", report)
  for kind, edit row in rows {
    floor = mine.machines[kind].floor else continue
    expect row.remove(2) == "{floor}%" and number(row[3]) >= number("{floor}")
  }

  expect rows.map(row => row[..2].join(" "))
    == mine.machines.map(machine => "{machine.name} {machine.count}")
  for kind, row in rows {
    expect shows(row[2], before[kind], 2) and shows(row[3], after[kind], 2)
  }

  audit_curve(mine, limits, total, overall(mine, after), report)
  audit_causes(mine, planned, overall(mine, after), report)
  audit_caps(mine, packs, printed)
}

// A refusal names just the limits and the caps that are too low, and lists what the minimums need.
pub fn audit_refusal(mine: Mine, limits: Load, message: Str) {
  needed = essential_load(mine)
  expect message.contains("over the budget") == (needed.price > limits.price)
  expect message.contains("over the allowance") == (needed.weight > limits.weight)
  for part in mine.parts {
    is_over = part.supply.cap is some(cap) and packs_needed(part.supply) > cap
    expect message.contains("of {part.name}, which is over its cap") == is_over
  }

  lacking = mine.parts.filter(part => packs_needed(part.supply) > 0)
  expect words_of(without_commas(message))[2..] == lacking.map(part => {
    packs = packs_needed(part.supply)
    cells: List<Text> = [part.name, "{packs}"]
    cells + load_cells(pack_load(part.supply, packs))
  })
}

// The text that the planners read.
import printf
import unicode { Align }
import ./causes
import ./curve { Curve, Point }
import ./forecast { Forecast, full_intervals }
import ./goal { Goal, Goals }
import ./mine { Mine }
import ./order { Kilograms, Line, Load, Money, Order, Refusal, landed }
import ./plan { OutOfReach }

fn money(amount: Money) -> Text { amount.text().with_commas() }
fn kilograms(weight: Kilograms) -> Text { weight.text().without_trailing_zeros().with_commas() }
fn weight_cell(weight: Kilograms) -> Text { weight.text().with_commas() }
fn percent(share: F64) -> Text { "{goal.rounded(share)}%" }

// The first `text_columns` are aligned left, and the rest, which are numbers, right.
fn table_of(headings: [Str], rows: [List<Text>], text_columns: Int = 1) -> Text {
  alignments =
    List.filled_by(headings.size, at => if at < text_columns { Align.left } else { Align.right })
  var lines: List<List<Text>> = [headings.map(heading => Text(heading))]
  lines.extend(rows)
  unicode.format_table(lines, alignments)
}

fn summary(order: Order, without: Forecast, planned: Forecast, target: Goal?) -> Text {
  target_line = if target is some(goal) { "Target        {goal}%\n" } else { "" }
  """
    Availability  {percent(planned.availability())}, against {percent(without.availability())} with no order
    {target_line}Cost          {money(order.total.price)} of {money(order.limits.price)}
    Weight        {kilograms(order.total.weight)} of {kilograms(order.limits.weight)} kg

    """
}

fn order_table(mine: Mine, order: Order, planned: Forecast) -> Text {
  var rows = List<List<Text>>()
  for part, line in order.lines {
    if line.packs == 0 { continue }
    rows.push([
      mine.parts[part].name,
      line.packs.with_commas(),
      line.pieces().with_commas(),
      line.supply.on_hand.with_commas(),
      if line.supply.minimum > 0 { line.supply.minimum.with_commas() } else { "" },
      planned.demand.parts[part].failures.to_fixed(1).with_commas(),
      money(line.load().price),
      weight_cell(line.load().weight),
    ])
  }

  if rows.is_empty() { return "Nothing is ordered.\n" }
  table_of(["Part", "Packs", "Pieces", "On hand", "Minimum", "Failures", "Cost", "kg"], rows)
}

fn machine_table(mine: Mine, without: Forecast, planned: Forecast) -> Text {
  before = without.machine_availabilities()
  after = planned.machine_availabilities()
  var rows = List<List<Text>>()
  for at, machine in mine.machines {
    rows.push([machine.name, machine.count.with_commas(), percent(before[at]), percent(after[at])])
  }

  var headings: List<Str> = ["Machine", "Count", "No order", "This order"]
  if mine.machines.any(machine => machine.floor is not none) {
    headings.insert(2, "Floor")
    for at, edit row in rows {
      row.insert(2, if mine.machines[at].floor is some(floor) { "{floor}%" } else { "" })
    }
  }

  table_of(headings, rows)
}

// The length of the bar for 100%.
const bar_width = 40

fn bar(share: F64) -> Text {
  "#".repeat((share * F64(bar_width)).round().to_int_clamped(0, bar_width))
}

fn curve_table(points: [Point]) -> Text {
  var rows: List<List<Text>> = [["Cost", "kg", "Availability"]]
  for point in points {
    rows.push([
      money(point.order.total.price),
      weight_cell(point.order.total.weight),
      percent(point.figures.mine),
      bar(point.figures.mine),
    ])
  }

  unicode.format_table(rows, [:right, :right, :right, :left])
}

const causes_shown = 10

// Anything less would print as 0.00%.
const least_loss_shown = 0.00005

fn cause_table(mine: Mine, planned: Forecast) -> Text {
  worst = causes.of(mine, planned).filter(cause => cause.lost >= least_loss_shown)
  if worst.is_empty() { return "No part costs as much as 0.01% of availability.\n" }
  rows = worst.first_items(causes_shown).map(cause => {
    held_up = match cause.held_up {
      :machine(machine) => mine.machines[machine].name
      :repair_of(assembly) => "repairs of {mine.parts[assembly].name}"
    }

    shortage = planned.average_shortage(cause.part).to_fixed(3).with_commas()
    row: List<Text> = [
      mine.parts[cause.part].name,
      cause.reason.label,
      held_up,
      shortage,
      percent(cause.lost),
    ]
    row
  })

  table_of(["Part", "Why", "Mostly holds up", "Short", "Lost"], rows, text_columns: 3)
}

fn warnings(mine: Mine, order: Order, planned: Forecast) -> List<Text> {
  var lines = List<Text>()
  for missing in mine.missing_columns {
    if missing.ignored.is_empty() { continue }
    headings = missing.ignored.map(heading => "\"{heading}\"").join(", ")
    lines.push("{missing.file_name} has no column {missing.column}. Ignored: {headings}.")
  }

  // These may be meant, but they're also what a row that's missing from uses.csv looks like.
  for machine in mine.machines {
    if machine.parts.is_empty() {
      lines.push("{machine.name} has no parts listed, so it counts as always available.")
    }
  }

  for at, part in mine.parts {
    if planned.demand.parts[at].failures == 0 and part.supply.minimum == 0 {
      lines.push("No failure calls for {part.name}, so none is ordered.")
    }
  }

  for part, line in order.lines {
    if line.is_at_cap() {
      lines.push("{mine.parts[part].name} is at its cap of {line.packs.with_commas()}.")
    }
  }

  lines.map(line => printf.replace_control_chars(line))
}

// Describes the order that the curve ends at.
pub fn of_plan(mine: Mine, curve: Curve, target: Goal? = none) -> Text {
  spec placed = curve.points[curve.points.size - 1].order
  claim before summary(shown, _, _, _) { shown == placed }
  claim before order_table(_, shown, _) { shown == placed }
  claim before warnings(_, shown, _) { shown == placed }
  claim before curve_table(shown) { identical(shown, curve.points) }

  // Both of the summary's forecasts count the stock at the mine.
  claim before summary(_, without, planned, _) {
    without.stock == mine.parts.map(part => Int(part.supply.on_hand))
      and planned.stock == placed.lines.map(line => landed(line))
  }

  order = curve.order()
  without = Forecast(mine, full_intervals, mine.parts.map(part => Int(part.supply.on_hand)))
  planned = Forecast(mine, full_intervals, order.stock())
  if planned.figures() != curve.last().figures { panic("the goals were judged by these figures") }
  var sections: List<Text> = [
    summary(order, without, planned, target),
    "ORDER\n{order_table(mine, order, planned)}",
    "AVAILABILITY BY MACHINE\n{machine_table(mine, without, planned)}",
    "AVAILABILITY AGAINST SPENDING\n{curve_table(curve.points)}",
    "LIKELIEST CAUSES OF DOWNTIME\n{cause_table(mine, planned)}",
  ]

  to_check = warnings(mine, order, planned)
  if not to_check.is_empty() { sections.push("TO CHECK\n{to_check.join("\n")}\n") }
  sections.join("\n")
}

// Says by how much the essential minimums go over, and what they consist of.
pub fn of_refusal(mine: Mine, limits: Load, refusal: Refusal) -> Text {
  needed = refusal.needed else return "the essential minimums cost or weigh too much to count"
  var reasons = List<Text>()
  if needed.price > limits.price {
    reasons.push(
      "cost {money(needed.price)}, which is {money(needed.price - limits.price)} over the budget"
    )
  }

  if needed.weight > limits.weight {
    excess = kilograms(needed.weight - limits.weight)
    reasons.push("weigh {kilograms(needed.weight)} kg, which is {excess} kg over the allowance")
  }

  var rows = List<List<Text>>()
  for part, line in refusal.lines {
    if line.packs == 0 { continue }
    if line.supply.cap is some(cap) and line.is_over_cap() {
      name = printf.replace_control_chars(mine.parts[part].name)
      reasons.push(
        "need {line.packs.with_noun("pack")} of {name}, which is over its cap of {cap.with_commas()}"
      )
    }

    load = line.load()
    rows.push([
      mine.parts[part].name,
      line.packs.with_commas(),
      money(load.price),
      weight_cell(load.weight),
    ])
  }

  listing = table_of(["Part", "Packs", "Cost", "kg"], rows)
  "the essential minimums {reasons.join(", and ")}\n{listing.trim_end()}"
}

// Says which goals the order made without them misses, and what it would take to meet them all.
pub fn of_missed_goals(mine: Mine, goals: Goals, missed: OutOfReach) -> Text {
  var lines: List<Text> = ["The order made without goals misses these:"]
  if goals.target is some(target) and not goal.is_met(target, missed.plain.mine) {
    lines.push("  The target is {target}%, and the mine gets {percent(missed.plain.mine)}.")
  }

  for at, machine in mine.machines {
    share = missed.plain.machines[at]
    if goals.floors[at] is some(floor) and not goal.is_met(floor, share) {
      lines.push("  The floor for {machine.name} is {floor}%, and it gets {percent(share)}.")
    }
  }

  lines.push(match missed.needed {
    some(load) => "With both limits lifted, the cheapest order found that meets every goal "
      + "costs {money(load.price)} and weighs {kilograms(load.weight)} kg."
    none => "Even with both limits lifted, no order was found that meets every goal."
  })

  lines.map(line => printf.replace_control_chars(line)).join("\n")
}

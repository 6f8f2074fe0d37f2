import random { Rng }
import ./drawn_mines { Shape, draw_caps, draw_limits, draw_mine, load_of }
import ./every_order { Asked, draw_goals, every_outcome, meets }
import ./forecast { Forecast, full_intervals }
import ./goal { Goal }
import ./hand_order { draw_hungry_mine, draw_short_limits }
import ./order { Supply, no_limits }
import ./samples { example_mine, mine_of, with_caps }

fn figures_of(mine: Mine, order: Order) -> Figures {
  Forecast(mine, full_intervals, order.stock()).figures()
}

// Checks that a plan keeps its limits, caps and goals, and is no worse than the one without goals
// if that meets them. Returns whether there is a plan. If there isn't, it checks the plan for the
// amounts that are asked for.
fn audit_plan(mine: Mine, limits: Load, goals: Goals) -> Bool {
  plain = make(mine, limits, Goals {}).last()
  points = make(mine, limits, goals).points catch OutOfReach(missed) {
    expect missed.plain == plain.figures and not meets(plain.figures, goals)
    needed = missed.needed else panic("these mines are cheap")
    expect not needed.is_within(limits) and audit_plan(mine, needed, goals)
    return false
  }

  for at, point in points {
    figures = figures_of(mine, point.order)
    expect point.figures == figures and meets(figures, goals.without_target())
    expect meets(figures, goals) == (goals.target is none or at == points.size - 1)
    expect point.order.limits == limits
      and load_of(mine, point.order.lines.map(line => Int(line.packs))).is_within(limits)
    for part, line in point.order.lines {
      expect if mine.parts[part].supply.cap is some(cap) { line.packs <= cap }
    }
  }

  placed = points[points.size - 1]
  if meets(plain.figures, goals) {
    expect if goals.target is none {
      placed.figures.mine >= plain.figures.mine
    } else {
      placed.order.total.price <= plain.order.total.price
    }
  }

  true
}

test "goals that some order meets are reached" {
  set_time_limit(120s)
  asked = each(Asked.all)
  var rng = random.new(u64(Int(asked)))
  for at in 0..90 {
    mine = draw_mine(Shape.all[at % Shape.all.size], rng.between(3, 6), edit rng)
    limits = draw_limits(mine, edit rng)
    outcomes = every_outcome(mine, limits)
    goals = draw_goals(outcomes[rng.below(outcomes.size)].figures, asked, edit rng)
    expect audit_plan(mine, limits, goals)
  }
}

fn draw_any_goals(mine: Mine, asked: Asked, least: F64, edit rng: Rng) -> Goals {
  shares =
    List.filled_by(mine.machines.size + 1, _ => min(1, least + 1.1 * (1 - least) * rng.float()))
  draw_goals(Figures { mine: shares[0], machines: shares[1..] }, asked, edit rng)
}

test "any goals are met, or out of reach with amounts that are enough" (
  shape: Shape,
  asked: Asked,
  seed: u64,
) {
  set_time_limit(120s)
  var rng = random.new(seed)
  mine = draw_mine(shape, rng.between(3, 6), edit rng)
  _ = audit_plan(mine, draw_limits(mine, edit rng), draw_any_goals(mine, asked, 0.6, edit rng))
}

test "the same holds on mines that can't afford a year's supplies" {
  set_time_limit(120s)
  shape = each(Shape.all)
  var rng = random.new(u64(Int(shape)))
  mine = draw_hungry_mine(shape, edit rng)
  goals = draw_any_goals(mine, Asked.all[Int(shape) % Asked.all.size], 0, edit rng)
  _ = audit_plan(mine, draw_short_limits(mine, edit rng), goals)
}

test "with caps, the order is the best one, and goals that some order meets are reached" {
  set_time_limit(120s)
  asked = each(Asked.all)
  var rng = random.new(u64(Int(asked)))
  for at in 0..48 {
    var mine = draw_mine(Shape.all[at % Shape.all.size], rng.between(3, 6), edit rng)
    draw_caps(edit mine, 0.6, edit rng)
    limits = draw_limits(mine, edit rng)
    outcomes = every_outcome(mine, limits)
    found = make(mine, limits, Goals {}).last().figures.mine
    expect outcomes.all(other => other.figures.mine < found + 1e-6)
    goals = draw_goals(outcomes[rng.below(outcomes.size)].figures, asked, edit rng)
    expect audit_plan(mine, limits, goals)
  }
}

test "if every part has a cap, just the targets that some order reaches get amounts that are enough" {
  set_time_limit(120s)
  shape = each(Shape.all)
  var rng = random.new(u64(Int(shape)))
  for _ in 0..5 {
    var mine = draw_mine(shape, 4, edit rng)
    draw_caps(edit mine, 1, edit rng)
    limits = draw_limits(mine, edit rng)
    most = goal.rounded(try every_outcome(mine, no_limits).map(it => it.figures.mine).max())
    _ = audit_plan(mine, limits, Goals(mine, most))
    if most == 100 { continue }
    expect make(mine, limits, Goals(mine, most + 0.01)) fails OutOfReach { needed: none, .. }
  }
}

fn example_with_floor(name: Str, floor: Goal) -> Mine {
  var mine = example_mine()
  edit machine = mine.machines.first_where(kind => kind.name == name) else panic("it's listed")
  machine.floor = floor
  mine
}

test "the example reaches a target that's below what its floor alone gives" {
  set_time_limit(120s)
  mine = example_with_floor("Haul truck", 98.9)
  order = make(mine, Load { price: 300_000, weight: 16_500 }, Goals(mine, 93.04)).order()
  expect order.total.price <= 298_760
}

test "amounts are given for a goal that's just within what a capped assembly allows" {
  uncapped = mine_of(
    ["Truck,1,"],
    ["Engine,1,20000,500,,,1,5", "Pump,1,1000,20,,,7,0", "Seal,1,10,1,,,,"],
    ["Truck,Engine,1,0.1", "Engine,Pump,1,0.2", "Pump,Seal,2,10"],
  )

  mine = with_caps(uncapped, [("Engine", 0)])
  _ = make(mine, Load { price: 3000, weight: 10_000 }, Goals(mine, 60)) catch OutOfReach(missed) {
    expect missed.needed is some(needed) and needed.price <= 4180
    return
  }

  panic("the budget is too low")
}

test "the example gets as much from its floor alone as a target can find" {
  set_time_limit(120s)
  mine = example_with_floor("Loader", 98.6)
  placed = make(mine, Load { price: 330_000, weight: 14_500 }, Goals(mine, none)).last()
  expect placed.figures.mine >= 0.945
}

// A chain of assemblies with short repairs, and none of the outermost to be had. A subpart's stock
// can then move the forecast either way.
fn draw_capped_chain(edit rng: Rng) -> Mine {
  var mine = draw_mine(:chain, rng.between(3, 4), edit rng)
  for edit part in mine.parts {
    part.repair_days /= 8
    part.scrapped_share = if part.subparts.is_empty() { 1 } else { part.scrapped_share / 10 }
    part.supply = Supply { ..part.supply, on_hand: 0, minimum: 0 }
  }

  for edit fitting in mine.parts[mine.bottom_up[1]].subparts { fitting.failures_per_year *= 40 }
  mine.parts[mine.bottom_up[mine.parts.size - 1]].supply.cap = 0
  mine
}

test "if the order without goals or limits meets the goals, an exit of 4 gives amounts" {
  set_time_limit(120s)
  asked = each(Asked.all)
  var rng = random.new(u64(Int(asked)))
  for _ in 0..10 {
    mine = draw_capped_chain(edit rng)
    goals = draw_goals(make(mine, no_limits, Goals {}).last().figures, asked, edit rng)
    _ = audit_plan(mine, Load { price: 0, weight: 0 }, goals)
  }
}

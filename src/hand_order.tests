// Mines that use up parts by the hundred and can't afford a year of them, and the orders that a
// planner could work out for them by hand. There are far too many orders to try them all.
import random { Rng }
import ./demand { Checkpoint, Demand }
import ./drawn_mines { Shape, draw_mine, essential_load, load_of, packs_needed }
import ./forecast { Forecast, full_intervals }
import ./mine { Mine }
import ./order { Kilograms, Load, Money }

// Its parts fail from 100 to 30,000 times as often as draw_mine's. The most used come in larger
// packs, so that no one part takes all the money.
pub fn draw_hungry_mine(shape: Shape, edit rng: Rng) -> Mine {
  var mine = draw_mine(shape, rng.between(3, 6), edit rng)
  factors = mine.parts.map(_ => (10.0).pow(2 + 2.5 * rng.float()))
  for edit machine in mine.machines {
    for edit fitting in machine.parts { fitting.failures_per_year *= factors[fitting.part] }
  }

  for at, edit part in mine.parts {
    part.supply.pack_size = (factors[at] / 1000).ceil().to_int_clamped(1, 100)
    for edit fitting in part.subparts { fitting.failures_per_year *= factors[fitting.part] }
  }

  mine
}

// The packs that cover each part's expected need up to its own last day, and `margin` standard
// deviations more, as far as its cap allows.
fn packs_to_last(mine: Mine, demand: Demand, last_days: [Int], margin: F64) -> List<Int> {
  List.filled_by(mine.parts.size, part => {
    supply = mine.parts[part].supply
    need =
      demand.parts[part].scrapped[last_days[part]] + demand.parts[part].in_repair[last_days[part]]
    lacking = (need + margin * need.sqrt() - F64(supply.on_hand)) / F64(supply.pack_size)
    max(lacking.ceil().to_int_clamped(0, supply.cap else 1_000_000_000), packs_needed(supply))
  })
}

fn daily_demand(mine: Mine) -> Demand {
  Demand(mine, List.filled_by(366, day => Checkpoint { day: F64(day), weight: 0 }))
}

// Enough for the minimums, and from a tenth to nine tenths of a year's needs.
pub fn draw_short_limits(mine: Mine, edit rng: Rng) -> Load {
  needed = essential_load(mine)
  year = load_of(mine, packs_to_last(mine, daily_demand(mine), mine.parts.map(_ => 365), 0))
  Load {
    price: needed.price + Money.units(year.price.units / 10 * rng.between(1, 9)),
    weight: needed.weight + Kilograms.units(year.weight.units / 10 * rng.between(3, 12)),
  }
}

// Caps about a third of the parts, at up to nine tenths of a year's needs.
pub fn draw_short_caps(edit mine: Mine, edit rng: Rng) {
  year = packs_to_last(mine, daily_demand(mine), mine.parts.map(_ => 365), 0)
  for at, edit part in mine.parts {
    if rng.chance(0.35) {
      part.supply.cap = max(year[at] * rng.below(10) / 10, packs_needed(part.supply))
    }
  }
}

// Makes a part last until at least this day, and all that's inside it.
fn stretch(mine: Mine, part: Size, day: Int, edit last_days: List<Int>) {
  last_days[part] = max(last_days[part], day)
  for fitting in mine.parts[part].subparts { stretch(mine, fitting.part, day, edit last_days) }
}

// Whether a machine's own parts can be made to last this long within their caps.
fn caps_allow(mine: Mine, demand: Demand, machine: Int, day: Int) -> Bool {
  mine.machines[machine].parts.all(fitting => {
    supply = mine.parts[fitting.part].supply
    cap = supply.cap else return true
    need = demand.parts[fitting.part]
    need.scrapped[day] + need.in_repair[day] <= F64(supply.on_hand + cap * supply.pack_size)
  })
}

// Takes each group of machines in turn, and supplies it for as many days as the limits and the caps
// still allow.
fn hand_order(
  mine: Mine,
  demand: Demand,
  limits: Load,
  groups: [List<Int>],
  margin: F64,
) -> List<Int> {
  var last_days = List.filled(mine.parts.size, 0)
  for group in groups {
    for day in 1..=365 {
      var longer = copy last_days
      for machine in group {
        if not caps_allow(mine, demand, machine, day) { continue }
        for fitting in mine.machines[machine].parts {
          stretch(mine, fitting.part, day, edit longer)
        }
      }

      if not load_of(mine, packs_to_last(mine, demand, longer, margin)).is_within(limits) { break }
      last_days = longer
    }
  }

  packs_to_last(mine, demand, last_days, margin)
}

// The most availability that a planner gets by supplying all the machines alike, or one by one
// starting from any of them, with a few sizes of safety margin.
pub fn best_by_hand(mine: Mine, limits: Load) -> F64 {
  kinds = mine.machines.size
  var rankings: List<List<List<Int>>> = [[List.filled_by(kinds, kind => Int(kind))]]
  for first in 0..kinds {
    rankings.push(List.filled_by(kinds, at => [(first + at) % kinds]))
  }

  daily = daily_demand(mine)
  var best = 0.0
  for groups in rankings {
    for margin in [0.0, 1.0, 2.0] {
      packs = hand_order(mine, daily, limits, groups, margin)
      stock = List.filled_by(packs.size, part => {
        mine.parts[part].supply.on_hand + packs[part] * mine.parts[part].supply.pack_size
      })

      best = max(best, Forecast(mine, full_intervals, stock).availability())
    }
  }

  best
}

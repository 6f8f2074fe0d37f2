// Tries every order that a small mine could make. It judges goals without the program's own test: a
// goal is met if the figure, rounded to two decimals, is at least as high.
import random { Rng }
import ./forecast { Forecast, full_intervals }
import ./goal { Figures, Goal, Goals }
import ./mine { Mine }
import ./order { Load }

pub data Outcome { load: Load, figures: Figures }

// Adds each order of the parts from `part` on, given the stock and the load of the earlier ones.
fn add_outcomes(
  mine: Mine,
  limits: Load,
  edit forecast: Forecast,
  part: Size,
  earlier: Load,
  edit outcomes: List<Outcome>,
) {
  if part == mine.parts.size {
    outcomes.push(Outcome { load: earlier, figures: forecast.figures() })
    return
  }

  supply = mine.parts[part].supply
  var load = earlier, stock = Int(supply.on_hand)
  while load.price <= limits.price and load.weight <= limits.weight {
    if stock >= supply.minimum {
      forecast.set_stock(part, stock)
      add_outcomes(mine, limits, edit forecast, part + 1, load, edit outcomes)
    }

    if supply.cap is some(cap) and stock == supply.on_hand + cap * supply.pack_size { break }
    stock += supply.pack_size
    load = Load { price: load.price + supply.pack.price, weight: load.weight + supply.pack.weight }
  }
}

// Every order that meets the minimums within the limits and the caps.
pub fn every_outcome(mine: Mine, limits: Load) -> List<Outcome> {
  var forecast = Forecast(mine, full_intervals, mine.parts.map(_ => 0)), outcomes = List<Outcome>()
  add_outcomes(mine, limits, edit forecast, 0, Load { price: 0, weight: 0 }, edit outcomes)
  outcomes
}

fn hundredths(share: F64) -> Int { (share * 10_000).round().to_int() else panic("it's finite") }

fn reaches(share: F64, goal: Goal?) -> Bool { hundredths(share) >= (goal?.units else 0) }

pub fn meets(figures: Figures, goals: Goals) -> Bool {
  for at, floor in goals.floors {
    if not reaches(figures.machines[at], floor) { return false }
  }

  reaches(figures.mine, goals.target)
}

// Just what the figure is, or up to a point less.
fn draw_goal(share: F64, edit rng: Rng) -> Goal {
  goal.Percentage.units(
    max(1, hundredths(share) - if rng.chance(0.3) { 0 } else { rng.below(100) })
  )
}

pub type Asked = floors | target | both

// Goals that these figures meet.
pub fn draw_goals(figures: Figures, asked: Asked, edit rng: Rng) -> Goals {
  certain = rng.below(figures.machines.size)
  floors = List.filled_by(figures.machines.size, at => {
    has_floor = asked is not :target and (at == certain or rng.chance(0.4))
    if has_floor { some(draw_goal(figures.machines[at], edit rng)) } else { none }
  })

  Goals { floors, target: if asked is :floors { none } else { draw_goal(figures.mine, edit rng) } }
}

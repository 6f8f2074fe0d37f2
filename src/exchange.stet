// Filling by value can pass over a large pack that no longer fits, keep one that later purchases
// made needless, or end on one that's far more than the goals needed. So the searches go on to try
// a pack more and a pack less of each part.
//
// This module says which exchanges are tried, and makes them. What's then done with the slack, and
// which order is better, depend on the aim: search.stet spends it, and cheapest.stet saves it.
import ./basket { Basket, Surplus }
import ./effort
import ./forecast { Forecast, full_intervals }
import ./goal { Aim }
import ./order { has_same_terms }
import ./stakes { Stakes }
import ./tariff { Tariff }

pub type Exchange =
  | one_more(part: Size, surplus: Surplus)  // Other packs make room for it.
  | one_less(part: Size)                    // Other packs make up for it, if the goals need that.

// Returns none if the pack can't fit, or if a minimum or a goal can't do without it.
pub fn Exchange.applied_to(self, start: Basket, tariff: Tariff) -> Basket? {
  claim if result is some(changed) { has_same_terms(changed.order, start.order) }

  match self {
    :one_more(part, surplus) => with_one_more(start, part, surplus)
    :one_less(part) => with_one_less(start, part, tariff)
  }
}

fn with_one_more(start: Basket, part: Size, surplus: Surplus) -> Basket? {
  claim if result is some(changed) { has_same_terms(changed.order, start.order) }

  var basket = copy start
  if basket.squeeze_in(part, surplus) { basket } else { none }
}

fn with_one_less(start: Basket, part: Size, tariff: Tariff) -> Basket? {
  claim if result is some(changed) { has_same_terms(changed.order, start.order) }

  if start.order.lines[part].optional_packs() == 0 { return none }
  var basket = copy start
  basket.remove(part, 1)
  if basket.meets_goals() { return basket }
  stakes = Stakes(start.forecast, :each_machine, :as_forecast)
  if basket.fill_to_goals(stakes, tariff, except: part) { basket } else { none }
}

// Each part takes a turn, the largest first, and round again until none of them makes progress.
pub type Turns { largest_first: List<Size>, most: Int, taken: Int = 0, in_vain: Int = 0 }

pub fn Turns.new(basket: Basket, aim: Aim, tariff: Tariff) -> Turns {
  costs = basket.order.lines.map(line => tariff.cost(line.supply.pack))
  Turns {
    largest_first: List.filled_by(costs.size, part => Size(part)).sorted_by(part => -costs[part]),
    most: most_turns(basket.forecast, aim),
  }
}

// The exchanges of the next turn. They're alternatives, so each is applied to the same basket.
pub fn Turns.next(edit self) -> [Exchange; 3]? {
  if @in_vain >= @largest_first.size or @taken >= @most { return none }
  part = @largest_first[@taken % @largest_first.size]
  @taken += 1
  @in_vain += 1
  [:one_more(part, :useful), :one_more(part, :wasted), :one_less(part)]
}

pub fn Turns.note_progress(edit self) { @in_vain = 0 }

// The work that all of a search's turns may take. See effort.stet.
table work_allowed(aim: Aim) -> Int {
  :most_available => 3_000_000
  :cheapest       => 1_000_000
}

// Each turn tries every part, so a large mine gets fewer turns. It needs fewer too, since one pack
// is a small share of its order.
fn most_turns(forecast: Forecast, aim: Aim) -> Int {
  needs = forecast.demand.parts
  if needs.is_empty() { return 0 }

  // These are the odds that it takes to try one part. Saving money means asking the goal tracker
  // about each, and that looks at the full year for every machine that shares the part.
  checkpoints = forecast.demand.checkpoints.size
  sharing = max(1, needs.sum(need => need.machines.size) / needs.size)
  odds = match aim {
    :most_available => checkpoints
    :cheapest => (full_intervals + 1) * sharing
  }

  // to_try_all counts the odds at the forecast's own checkpoints, so the work is put on that scale.
  (work_allowed(aim) * checkpoints / odds).ceil_div(effort.to_try_all(forecast))
}

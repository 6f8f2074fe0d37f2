// Looks for the cheapest order that meets some goals, by filling up to them several times over,
// and then trying exchanges on the best.
import ./basket { Basket, Surplus, Tariff, least_gain }
import ./forecast { Stakes }
import ./goal { Goals }
import ./mine { Mine }
import ./order { Load, Order, has_same_parts, no_limits }
import ./search { Turns }

// A basket that meets its goals, and has no pack that they don't need, unless it's free.
data Candidate { basket: Basket, availability: F64 }

fn Candidate.new(take basket: Basket) -> Candidate? {
  basket.trim(no_limits.weight)
  basket.set_budget(basket.order.total.price)
  basket.fill(basket.forecast.present_stakes(), by_price)
  if not basket.meets_goals() { return none }
  Candidate { availability: basket.judged_availability(), basket }
}

const by_price = Tariff { per_price: 1, per_kilogram: 0 }

fn Candidate.beats(self, other: Candidate) -> Bool {
  price = @basket.order.total.price
  price < other.basket.order.total.price
    or (price == other.basket.order.total.price and @availability > other.availability + least_gain)
}

// Returns whether `other` took its place.
fn Candidate.keep_better(edit self, take other: Candidate?) -> ignorable Bool {
  better = other else return false
  if not better.beats(self) { return false }
  self = better
  true
}

// Each machine's own stakes, if it's taken to be running for this many checkpoints.
fn stakes_for(basket: Basket, run: Int) -> Stakes {
  basket.forecast.own_stakes(basket.forecast.machine_weights.map(_ => run))
}

fn all_year(basket: Basket) -> Stakes {
  stakes_for(basket, basket.forecast.demand.checkpoints.size)
}

fn as_it_stands(basket: Basket) -> Stakes { stakes_for(basket, 0) }

// Stakes can be blind to a part of the year that the goals turn out to need.
fn filled(start: Basket, stakes: Stakes, tariff: Tariff) -> Candidate? {
  var basket = copy start
  if not (basket.fill_to_goals(stakes, tariff) or basket.fill_to_goals(all_year(start), tariff)) {
    return none
  }

  Candidate(basket)
}

fn with_one_more(start: Basket, part: Size, surplus: Surplus) -> Candidate? {
  var basket = copy start
  if not basket.squeeze_in(part, surplus) { return none }
  Candidate(basket)
}

fn with_one_less(start: Basket, part: Size, tariff: Tariff) -> Candidate? {
  if start.order.lines[part].optional_packs() == 0 { return none }
  var basket = copy start
  basket.remove(part, 1)
  if not basket.fill_to_goals(as_it_stands(start), tariff, except: part) { return none }
  Candidate(basket)
}

const exchange_effort = 1_000_000

// Filling by value often ends on a pack that's far more than the goals needed. The candidate's
// budget is what it costs, so no exchange makes it dearer.
fn improve_by_exchanges(edit best: Candidate, tariff: Tariff) {
  var turns = Turns(best.basket, tariff, exchange_effort)
  while turns.next() is some(part) {
    exchanges = [
      with_one_more(best.basket, part, :useful),
      with_one_more(best.basket, part, :wasted),
      with_one_less(best.basket, part, tariff),
    ]

    for exchange in exchanges {
      if best.keep_better(exchange) { turns.note_improvement() }
    }
  }
}

// The cheapest order found with both limits lifted. The limits of `essentials` make no difference.
pub fn without_limits(mine: Mine, goals: Goals, essentials: Order) -> Order? {
  var start = Basket(mine, essentials, search.intervals_for(mine))
  start.set_limits(no_limits)
  start.set_goals(mine, goals)
  var best = try filled(start, all_year(start), by_price)
  for _ in 0..2 {
    if not best.keep_better(filled(start, as_it_stands(best.basket), by_price)) { break }
  }

  improve_by_exchanges(edit best, by_price)
  best.basket.order
}

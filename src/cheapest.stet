// Looks for the cheapest order that meets some goals, by filling up to them several times over,
// and then trying exchanges and the seesaw on the best.
import ./basket { Basket, least_gain }
import ./exchange { Turns }
import ./goal { Goal, Goals }
import ./mine { Mine }
import ./order { Kilograms, Load, Money, Order, Price, Weight, has_same_terms, no_limits }
import ./rationing { Rationing, ration_tolerance, stopped_share }
import ./search
import ./seesaw
import ./stakes { Stakes }
import ./tariff { Tariff }

const by_price = Tariff { per_price: 1, per_kilogram: 0 }

// A basket that meets its goals, and has no pack that they don't need, unless it's free. It may be
// over the allowance. Its limits let it get lighter if so, and otherwise cheaper.
data Candidate { basket: Basket, availability: F64, allowance: Weight }

fn Candidate.new(take basket: Basket, allowance: Weight) -> Candidate? {
  basket.trim(allowance)
  total = basket.order.total
  if total.weight > allowance {
    basket.set_limits(Load { ..no_limits, weight: total.weight })
  } else {
    basket.set_limits(Load { price: total.price, weight: allowance })
    basket.fill(Stakes(basket.forecast, :whole_mine, :as_forecast), by_price)
  }

  if not basket.meets_goals() { return none }
  Candidate { availability: basket.judged_availability(), basket, allowance }
}

fn Candidate.overweight(self) -> Kilograms { max(@basket.order.total.weight - @allowance, 0) }
fn Candidate.rank(self) -> (Kilograms, Money) { (@overweight(), @basket.order.total.price) }

fn Candidate.beats(self, other: Candidate) -> Bool {
  @rank() < other.rank()
    or (@rank() == other.rank() and @availability > other.availability + least_gain)
}

// Returns whether `other` took its place.
fn Candidate.keep_better(edit self, take other: Candidate?) -> ignorable Bool {
  better = other else return false
  if not better.beats(self) { return false }
  self = better
  true
}

fn filled(start: Basket, stakes: Stakes, tariff: Tariff, allowance: Weight) -> Candidate? {
  var basket = copy start
  if not basket.reach_goals(stakes, tariff) { return none }
  Candidate(basket, allowance)
}

// A change by less than this share isn't worth another round. Parts that are bought by the thousand
// would go on making them, a pack at a time.
const least_progress = 0.0001

// Keeps each exchange that leaves a better candidate, once the packs that it made needless are
// gone.
fn Candidate.save_by_exchanges(edit self, tariff: Tariff) {
  if @basket.order.lines.all(line => line.optional_packs() == 0) { return }
  var turns = Turns(@basket, :cheapest, tariff)
  while turns.next() is some(exchanges) {
    options = exchanges.filter_map(
      exchange => Candidate(try exchange.applied_to(@basket, tariff), @allowance)
    )
    cost = tariff.cost(@basket.order.total)
    availability = @availability
    for other in take options { @keep_better(other) }
    if (tariff.cost(@basket.order.total) - cost).abs() > cost * least_progress
        or @availability > availability + least_progress {
      turns.note_progress()
    }
  }
}

fn unlimited_basket(mine: Mine, goals: Goals, order: Order) -> Basket {
  var basket = Basket(mine, order, goals)
  basket.set_limits(no_limits)
  basket
}

// The cheapest order that the seesaw finds from `start`, whatever the budget.
fn seesawed(mine: Mine, goals: Goals, start: Order, allowance: Weight) -> Candidate? {
  limits = Load { ..no_limits, weight: allowance }
  order = try seesaw.best_order(mine, goals, :cheapest, limits, start)
  var basket = unlimited_basket(mine, goals, order)
  basket.remove_needless(Stakes(basket.forecast, :whole_mine, :as_forecast))
  Candidate(basket, allowance)
}

// The share of the year to buy for: the goal, and this `margin` of the rest.
fn aim_for(goal: Goal?, margin: F64) -> F64 {
  share = F64(goal else return 0) / 100
  share + (1 - share) * margin
}

// The stakes if the machines ran just long enough for the goals, and those that are cheapest to
// run gave what the target still lacks.
fn rationed_stakes(start: Basket, goals: Goals, budget: Price, margin: F64) -> Stakes {
  floor_runs = goals.floors.map(floor => {
    var run = 0, share = 0.0
    for checkpoint in start.forecast.demand.checkpoints {
      if share >= aim_for(floor, margin) { break }
      run += 1
      share += checkpoint.weight
    }

    run
  })

  var basket = copy start
  basket.set_limits(Load { ..start.order.limits, price: budget })
  runs = Rationing(basket, floor_runs).runs_for(aim_for(goals.target, margin))
  Stakes(start.forecast, :each_machine, :at_least(runs))
}

// The cheapest order found with both limits lifted. The limits of `essentials` make no difference.
pub fn without_limits(mine: Mine, goals: Goals, essentials: Order) -> Order? {
  start = unlimited_basket(mine, goals, essentials)

  // Under an assembly that's always short, a subpart can lower the forecast, and the fill can end
  // below what the search without goals gets.
  var best = filled(
    start,
    Stakes(start.forecast, :each_machine, :always),
    by_price,
    no_limits.weight,
  ) else try seesawed(mine, goals, search.most_available(mine, start.order), no_limits.weight)

  // That bought for the whole year, which is wasteful if the goals let machines stop for good.
  if stopped_share(best.basket.forecast) >= ration_tolerance {
    for margin in [0.0, 0.1] {
      stakes = rationed_stakes(start, goals, best.basket.order.total.price, margin)
      best.keep_better(filled(start, stakes, by_price, no_limits.weight))
    }
  }

  for _ in 0..2 {
    again = filled(
      start,
      Stakes(best.basket.forecast, :each_machine, :as_forecast),
      by_price,
      no_limits.weight,
    )
    if not best.keep_better(again) { break }
  }

  best.save_by_exchanges(by_price)
  best.keep_better(seesawed(mine, goals, best.basket.order, no_limits.weight))
  best.basket.order
}

const balance_rounds = 5

// Fills `start` with weight counting for as little as the allowance permits. Returns the tariff
// that did best.
fn Candidate.lighten(edit self, start: Basket) -> Tariff {
  scale = @basket.order.total
  var low = 0.0, high = 1.0, best_tariff = Tariff(scale, 0)
  for _ in 0..balance_rounds {
    money_share = (low + high) / 2
    tariff = Tariff(scale, money_share)
    attempt =
      filled(start, Stakes(@basket.forecast, :each_machine, :as_forecast), tariff, @allowance)
    fits = attempt is some(candidate) and candidate.overweight() == 0
    if fits { low = money_share } else { high = money_share }
    if @keep_better(attempt) { best_tariff = tariff }
  }

  best_tariff
}

// The cheapest order found within the limits of `essentials`. `lifted` is the one without limits,
// and `known` is any that meets the goals within them.
pub fn within_limits(
  mine: Mine,
  goals: Goals,
  essentials: Order,
  lifted: Order?,
  known: Order?,
) -> Order? {
  claim if succeeds and result is some(order) { has_same_terms(order, essentials) }

  limits = essentials.limits
  if known is none and lifted is some(least) and least.total.price > limits.price { return none }
  seeds = [lifted, known].filter_map(seed => {
    Candidate(unlimited_basket(mine, goals, try seed), limits.weight)
  })

  var best = copy try seeds.first(), tariff = by_price
  if best.overweight() > 0 {
    tariff = best.lighten(unlimited_basket(mine, goals, essentials))
  }

  for other in seeds[1..] { best.keep_better(other) }

  // The lifted order has had its exchanges and its seesaw already.
  if best.overweight() > 0 or best.basket.order.lines != lifted?.lines {
    best.save_by_exchanges(tariff)
    best.keep_better(seesawed(mine, goals, best.basket.order, limits.weight))
  }

  essentials.with_packs_of(best.basket.order)
}

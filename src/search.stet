// Chooses the order, by filling it several times over, rationing it if supplies run out, and then
// trying exchanges on the best.
import ./basket { Basket, least_gain }
import ./demand { TooManyFailures }
import ./exchange { Exchange, Turns }
import ./goal { Goals }
import ./mine { Mine, is_ordered_for }
import ./order { Load, Order, Refusal, has_same_terms, minimums_fit, no_limits }
import ./rationing { Rationing, ration_tolerance, stopped_share }
import ./seesaw
import ./stakes { Stakes }
import ./tariff { Tariff }

// How far each round moves the balance between money and weight, in both directions.
const balance_steps = [0.5, 0.25, 0.125, 0.0625, 0.03125]

// A filled basket, and the balance between money and weight that led to it. See Tariff.new.
pub data Attempt { basket: Basket, money_share: F64, availability: F64 }

fn Attempt.new(start: Basket, stakes: Stakes, money_share: F64) -> Attempt {
  claim has_same_terms(result.basket.order, start.order)

  var basket = copy start
  basket.fill(stakes, Tariff(start.order.room(), money_share))
  Attempt { availability: basket.forecast.availability(), basket, money_share }
}

// What a pack is worth depends on the rest of the order in two ways: whether money or weight will
// run out first, and which machines will be running otherwise. So each round takes its guess at
// both from the best order so far.
fn balanced(start: Basket, take first: Attempt) -> Attempt {
  proved require has_same_terms(first.basket.order, start.order)
  claim has_same_terms(result.basket.order, start.order)

  var best = first
  for step in balance_steps {
    stakes = Stakes(best.basket.forecast, :whole_mine, :as_forecast)
    for money_share in [best.money_share, best.money_share - step, best.money_share + step] {
      if not 0 <= money_share <= 1 { continue }
      attempt = Attempt(start, stakes, money_share)
      if attempt.availability > best.availability { best = attempt }
    }
  }

  best
}

// Those rounds never buy for the days after the best order so far has stopped a machine. So if
// `rival` stops any, this fills `start` to keep the machines running for a chosen share of the
// year, and looks for the largest share that's met. Returns none if that doesn't beat the rival.
pub fn rationed(start: Basket, rival: Basket) -> Attempt? {
  claim if result is some(attempt) { has_same_terms(attempt.basket.order, start.order) }

  if stopped_share(rival.forecast) < ration_tolerance { return none }
  rationing = Rationing(start)
  to_beat = rival.forecast.availability()
  var low = to_beat, high = rationing.reach(), best: Attempt? = none
  while high - low > ration_tolerance {
    invariant if best is some(kept) { has_same_terms(kept.basket.order, start.order) }

    aim = (low + high) / 2
    stakes = Stakes(start.forecast, :whole_mine, :at_least(rationing.runs_for(aim)))
    attempt = Attempt(start, stakes, 0.5)
    if 1 - stopped_share(attempt.basket.forecast) >= aim { low = aim } else { high = aim }
    if attempt.availability > (best?.availability else 0) { best = attempt }
  }

  // The aim leaves out the stoppages that come by chance, which one more fill takes into account.
  aimed = try best
  again =
    Attempt(start, Stakes(aimed.basket.forecast, :whole_mine, :as_forecast), aimed.money_share)
  better = if again.availability > aimed.availability { again } else { aimed }
  if better.availability > to_beat { better } else { none }
}

fn best_fill(start: Basket) -> Attempt {
  claim has_same_terms(result.basket.order, start.order)

  best = balanced(start, Attempt(start, Stakes(start.forecast, :whole_mine, :always), 0.5))
  if rationed(start, best.basket) is some(better) { balanced(start, better) } else { best }
}

// Makes an exchange, and spends what it leaves over.
fn refilled(start: Basket, exchange: Exchange, tariff: Tariff) -> Basket? {
  claim if result is some(changed) { has_same_terms(changed.order, start.order) }

  var basket = try exchange.applied_to(start, tariff)
  match exchange {
    :one_more(_, _) => basket.fill(Stakes(basket.forecast, :whole_mine, :as_forecast), tariff)

    // The pack mustn't just be bought back, and the others are valued as they were beside it.
    :one_less(part) => {
      basket.fill(Stakes(start.forecast, :whole_mine, :as_forecast), tariff, except: part)
    }
  }

  basket
}

// Keeps each exchange that gives more availability, and still meets the floors.
fn spend_by_exchanges(edit basket: Basket, tariff: Tariff) {
  claim has_same_terms(basket.order, old basket.order)

  var turns = Turns(basket, :most_available, tariff)
  while turns.next() is some(exchanges) {
    var options = exchanges.filter_map(exchange => refilled(basket, exchange, tariff))
    for edit other in options {
      if other.forecast.availability() > basket.forecast.availability() + least_gain
          and other.meets_goals() {
        swap(edit basket, edit other)
        turns.note_progress()
      }
    }
  }
}

// The first fill buys for every machine, even one that something else will have stopped for good.
fn tidy(edit basket: Basket, tariff: Tariff) {
  claim has_same_terms(basket.order, old basket.order)

  stakes = Stakes(basket.forecast, :whole_mine, :a_little_longer)
  basket.remove_needless(stakes)
  basket.fill(stakes, tariff)
}

// The most available order found within the limits of `essentials`.
pub fn most_available(mine: Mine, essentials: Order) -> Order {
  claim if succeeds { has_same_terms(result, essentials) }

  var best = best_fill(Basket(mine, essentials))
  tariff = Tariff(essentials.room(), best.money_share)
  spend_by_exchanges(edit best.basket, tariff)
  tidy(edit best.basket, tariff)
  best.basket.order
}

pub fn choose_order(mine: Mine, limits: Load) -> Order fails Refusal | TooManyFailures {
  claim (fails Refusal { .. }) == not minimums_fit(mine.parts.map(part => part.supply), limits)
  claim if succeeds { is_ordered_for(result, mine, limits) }

  most_available(mine, Order.of_essentials(mine.parts.map(part => part.supply), limits))
}

// Adds what the floors lack, and makes room for it by removing what they can spare. Returns none if
// that's too little.
fn raised_to_floors(take basket: Basket, own_stakes: Stakes, tariff: Tariff) -> Basket? {
  claim if result is some(raised) { has_same_terms(raised.order, (old basket).order) }

  limits = basket.order.limits
  basket.set_limits(no_limits)
  if not basket.reach_goals(own_stakes, tariff) or not basket.cut_to(limits, :useful) {
    return none
  }

  basket.fill(Stakes(basket.forecast, :whole_mine, :as_forecast), tariff)
  if basket.meets_goals() { basket } else { none }
}

// The most available order found that meets the floors. `least` is the cheapest that does, and
// `plain` is the order made without them.
pub fn choose_above_floors(mine: Mine, floors: Goals, least: Order, plain: Order) -> Order {
  proved require has_same_terms(plain, least)
  claim if succeeds { has_same_terms(result, least) }

  var best = Basket(mine, least, floors)

  // Even the first may need raising, since a subpart can lower the forecast of a machine that's
  // short of its assembly.
  filled = best_fill(best)
  tariff = Tariff(least.room(), filled.money_share)
  stakes = Stakes(best.forecast, :each_machine, :as_forecast)
  for basket in [filled.basket, Basket(mine, plain, floors)] {
    raised = raised_to_floors(basket, stakes, tariff) else continue
    if raised.forecast.availability() > best.forecast.availability() { best = raised }
  }

  spend_by_exchanges(edit best, tariff)
  if seesaw.best_order(mine, floors, :most_available, least.limits, best.order) is some(found)
      and least.with_packs_of(found) is some(order) {
    best = Basket(mine, order, floors)
  }

  var tidied = copy best
  tidy(edit tidied, tariff)
  if tidied.meets_goals() { tidied.order } else { best.order }
}

// Chooses the order, by filling it several times over and keeping the best.
import ./basket { Basket, Tariff }
import ./forecast { Stakes }
import ./mine { Mine }
import ./order { Load, Order }

// The search makes many forecasts, so it looks at fewer days than the report does.
const intervals = 12

// How far each round moves the balance between money and weight, in both directions.
const balance_steps = [0.5, 0.25, 0.125, 0.0625, 0.03125]

// A filled basket, and the balance between money and weight that led to it. See Tariff.new.
data Attempt { basket: Basket, money_share: F64, availability: F64 }

fn Attempt.new(start: Basket, stakes: Stakes, money_share: F64) -> Attempt {
  var basket = copy start
  basket.fill(stakes, Tariff(start.order.room(), money_share))
  Attempt { availability: basket.forecast.availability(), basket, money_share }
}

// What a pack is worth depends on the rest of the order in two ways: whether money or weight will
// run out first, and which machines will be running otherwise. So each round takes its guess at
// both from the best order so far.
fn best_fill(start: Basket) -> Attempt {
  var best = Attempt(start, start.forecast.full_stakes(), 0.5)
  for step in balance_steps {
    stakes = best.basket.forecast.present_stakes()
    for money_share in [best.money_share, best.money_share - step, best.money_share + step] {
      if not 0 <= money_share <= 1 { continue }
      attempt = Attempt(start, stakes, money_share)
      if attempt.availability > best.availability { best = attempt }
    }
  }

  best
}

// Fails if the essential minimums don't fit.
pub fn choose_order(mine: Mine, limits: Load) -> Order {
  essentials = Order.of_essentials(mine.parts.map(part => part.supply), limits)
  best_fill(Basket(mine, essentials, intervals)).basket.order
}

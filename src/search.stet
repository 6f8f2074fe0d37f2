// Chooses the order.
import ./basket { Basket, Tariff }
import ./forecast { Forecast }
import ./mine { Mine }
import ./order { Load, Order }

// The search makes many forecasts, so it looks at fewer days than the report does.
const intervals = 12

// Fails if the essential minimums don't fit.
pub fn choose_order(mine: Mine, limits: Load) -> Order {
  essentials = Order.of_essentials(mine.parts.map(part => part.supply), limits)
  var basket = Basket(essentials, Forecast(mine, intervals, essentials.stock()))
  basket.fill(basket.forecast.full_stakes(), Tariff(essentials.room(), 0.5))
  basket.order
}

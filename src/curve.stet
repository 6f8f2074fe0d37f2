// The curve of availability against spending. Each point is a real order, made by cutting back the
// one above it, which is far quicker than a search of its own.
import ./basket { Basket, Surplus, Tariff }
import ./forecast { Forecast, full_intervals }
import ./mine { Mine }
import ./order { Load, Order, Price }
import ./search

const steps = 10

pub data Point { load: Load, availability: F64 }

pub type Curve { pub readonly points: List<Point> }
  claim rises(@points)

// Each point costs more than the one before, and gives more availability.
spec fn rises(points: [Point]) -> Bool {
  every at in 1..points.size {
    points[at].load.price > points[at - 1].load.price
      and points[at].availability > points[at - 1].availability
  }
}

fn cut_back(start: Basket, budget: Price) -> Basket {
  options = Surplus.all.map(surplus => {
    var basket = copy start
    basket.cut_budget(budget, surplus)
    basket.fill(basket.forecast.present_stakes(), Tariff(basket.order.room(), 1))
    basket
  })

  options.max_by(basket => basket.forecast.availability()) else panic("Surplus has cases")
}

// Runs in even steps from the essential minimums alone up to the order.
pub fn up_to(mine: Mine, order: Order) -> Curve {
  essentials = Order.of_essentials(order.lines.map(line => line.supply), order.limits) catch _ {
    panic("an order covers its essentials")
  }

  var forecast = Forecast(mine, full_intervals, order.stock())
  var points: List<Point> = [Point { load: order.total, availability: forecast.availability() }]
  var basket = Basket(mine, order, search.intervals_for(mine))
  for step in reverse 0..steps {
    extra = (order.total.price - essentials.total.price).mul_div(step, steps, :down)
      else panic("a share is no more than the whole")
    budget = essentials.total.price + extra
    if basket.order.total.price <= budget { continue }
    basket = cut_back(basket, budget)
    forecast.restock(basket.order.stock())
    points.push(Point { load: basket.order.total, availability: forecast.availability() })
  }

  Curve { points: points.reversed() }
}

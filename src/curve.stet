// The curve of availability against spending. Each point is a real order, made by cutting back the
// one above it, which is far quicker than a search of its own, or by rationing if the cut stops a
// machine for good. A point can turn out better than the one above, so the order to place is the
// curve's last point, and not always the search's.
import ./basket { Basket, Surplus }
import ./demand { TooManyFailures }
import ./forecast { Forecast, full_intervals }
import ./mine { Mine }
import ./order { Load, Order, Price, has_same_terms, minimums_fit_if_any_order_does }
import ./search

const steps = 10

pub data Point { order: Order, availability: F64 }

pub type Curve { pub readonly points: List<Point> }
  claim @points.size > 0 and rises(@points)

// The order to place.
pub fn Curve.order(self) -> read Order { @points[@points.size - 1].order }

// Each point costs more than the one before, and gives more availability.
spec fn rises(points: [Point]) -> Bool {
  every at in 1..points.size {
    points[at].order.total.price > points[at - 1].order.total.price
      and points[at].availability > points[at - 1].availability
  }
}

// Whether `point` costs no more than `other`, and `other` gives no more availability.
spec fn is_as_good(point: Point, other: Point) -> Bool {
  point.order.total.price <= other.order.total.price and not other.availability > point.availability
}

// Keeps the candidates that give more availability than every cheaper one.
fn Curve.of(candidates: [Point]) -> Curve {
  proved require candidates.size > 0
  proved require every at in 1..candidates.size {
    candidates[at].order.total.price > candidates[at - 1].order.total.price
  }

  claim every point in result.points {
    any candidate in candidates { identical(point, candidate) }
  }

  claim every candidate in candidates {
    any point in result.points { is_as_good(point, candidate) }
  }

  var points = List<Point>()
  for at, candidate in candidates {
    // The last point that was kept is cheaper than every candidate that's still to come.
    invariant if points.last() is some(best) {
      at > 0 and best.order.total.price <= candidates[at - 1].order.total.price
    }

    if points.last() is some(best) and not candidate.availability > best.availability { continue }
    points.push(candidate)
  }

  Curve { points }
}

fn cut_back(start: Basket, budget: Price) -> Basket {
  claim has_same_terms(result.order, start.order) and result.order.total.price <= budget

  options = Surplus.all.map(surplus => {
    var basket = copy start
    basket.cut_to(budget, surplus)
    basket
  })

  options.max_by(basket => basket.forecast.availability()) else panic("Surplus has cases")
}

// Tries budgets in even steps from the essential minimums alone up to the order. The list of
// failures is written out so that the curve can never come to refuse a plan.
pub fn up_to(mine: Mine, order: Order) -> Curve fails TooManyFailures {
  // An Order keeps its own limits and minimums. This says that every point has the same ones.
  claim if succeeds {
    every point in result.points { has_same_terms(point.order, order) }
  }

  essentials = Order.of_essentials(order.lines.map(line => line.supply), order.limits) catch _ {
    // The order itself meets the minimums within its limits, so this is never reached.
    prove false by { minimums_fit_if_any_order_does(order.lines, order.limits) }
    panic("an order covers its essentials")
  }

  var forecast = Forecast(mine, full_intervals, order.stock())
  var points: List<Point> = [Point { order, availability: forecast.availability() }]
  var basket = Basket(mine, order, search.intervals_for(mine))
  bare = Basket(mine, essentials, search.intervals_for(mine))
  for step in reverse 0..steps {
    invariant has_same_terms(basket.order, order)
    invariant every point in points { has_same_terms(point.order, order) }

    // Each point is cheaper than the one before, and the basket holds the last.
    invariant points.size > 0 and points[points.size - 1].order.total == basket.order.total
    invariant every at in 1..points.size {
      points[at].order.total.price < points[at - 1].order.total.price
    }

    extra = (order.total.price - essentials.total.price).mul_div(step, steps, :down)
      else panic("a share is no more than the whole")
    budget = essentials.total.price + extra
    if basket.order.total.price <= budget { continue }
    basket = cut_back(basket, budget)
    if search.rationed_within(bare, budget, rival: basket) is some(better) { basket = better }
    forecast.restock(basket.order.stock())
    points.push(Point { order: basket.order, availability: forecast.availability() })
  }

  Curve.of(points.reversed())
}

// The curve of availability against spending. Each point is a real order, made by cutting back the
// one above it, which is far quicker than a search of its own, or by rationing if the cut stops a
// machine for good. A point can turn out better than the one above, so the order to place is the
// curve's last point, and not always the search's.
import ./basket { Basket, Surplus }
import ./demand { TooManyFailures }
import ./forecast { Forecast, full_intervals }
import ./goal { Figures, Goals, keeps_floors, reaches }
import ./mine { Mine }
import ./order { Load, Order, has_same_parts, has_same_terms, minimums_fit_if_any_order_does }
import ./search
import ./stakes { Stakes }
import ./tariff { Tariff }

const steps = 10

pub data Point { order: Order, figures: Figures }

pub fn Point.new(mine: Mine, take order: Order) -> Point {
  Point { figures: Forecast(mine, full_intervals, order.stock()).figures(), order }
}

pub type Curve { pub readonly points: List<Point> }
  claim @points.size > 0 and rises(@points)

// The order to place.
pub fn Curve.order(self) -> read Order { @last().order }
pub fn Curve.last(self) -> read Point { @points[@points.size - 1] }

// Each point costs more than the one before, and gives more availability.
spec fn rises(points: [Point]) -> Bool {
  every at in 1..points.size {
    points[at].order.total.price > points[at - 1].order.total.price
      and points[at].figures.mine > points[at - 1].figures.mine
  }
}

spec fn gets_dearer(points: [Point]) -> Bool {
  every at in 1..points.size {
    points[at].order.total.price > points[at - 1].order.total.price
  }
}

// Every point meets every floor. If there's a target, the last point reaches it, and no other does.
pub spec fn keeps_goals(points: [Point], goals: Goals) -> Bool {
  every at, point in points {
    keeps_floors(point.figures, goals.floors)
      and reaches(point.figures, goals.target)
        == (goals.target is not none and at == points.size - 1)
  }
}

// Whether `point` costs no more than `other`, and `other` gives no more availability.
spec fn is_as_good(point: Point, other: Point) -> Bool {
  point.order.total.price <= other.order.total.price and not other.figures.mine > point.figures.mine
}

// Keeps the candidates that give more availability than every cheaper one.
fn Curve.of(candidates: [Point]) -> Curve {
  proved require candidates.size > 0
  proved require gets_dearer(candidates)

  claim every point in result.points {
    any candidate in candidates { identical(point, candidate) }
  }

  claim every candidate in candidates {
    any point in result.points { is_as_good(point, candidate) }
  }

  var points = List<Point>()
  for at, candidate in candidates {
    // The last point that was kept is cheaper than every candidate that's still to come.
    invariant if points.last() is some(best) {
      at > 0 and best.order.total.price <= candidates[at - 1].order.total.price
    }

    if points.last() is some(best) and not candidate.figures.mine > best.figures.mine { continue }
    points.push(candidate)
  }

  Curve { points }
}

// Leaves out the candidates that miss a floor, and those that are dearer than one that reaches the
// target.
fn eligible(candidates: [Point], goals: Goals) -> List<Point> {
  proved require gets_dearer(candidates)
  claim gets_dearer(result)
  claim every at, point in result {
    keeps_floors(point.figures, goals.floors)
      and (at == result.size - 1 or not reaches(point.figures, goals.target))
      and any candidate in candidates { identical(point, candidate) }
  }

  // No other candidate is left out.
  claim every candidate in candidates {
    not keeps_floors(candidate.figures, goals.floors) or any point in result {
      identical(point, candidate)
        or (reaches(point.figures, goals.target)
          and point.order.total.price < candidate.order.total.price)
    }
  }

  var points = List<Point>()
  for candidate in candidates {
    if not goals.floors_are_met(candidate.figures) { continue }
    points.push(candidate)
    if goals.target_is_reached(candidate.figures) { break }
  }

  points
}

// The best order found within the limits of `least`, whose budget is below what `above` costs. Both
// meet the floors.
fn cut_back(above: Basket, least: Basket) -> Basket {
  proved require has_same_parts(above.order, least.order)
  claim has_same_terms(result.order, least.order)
  claim result.order.total.price <= least.order.limits.price

  var options = List<Basket>()
  for surplus in Surplus.all {
    var basket = copy above
    if not basket.cut_to(least.order.limits, surplus) { continue }
    stakes = Stakes(basket.forecast, :whole_mine, :as_forecast)
    basket.fill(stakes, Tariff(basket.order.room(), money_share: 1))
    if basket.meets_goals() { options.push(basket) }
  }

  // A dearer order can meet a floor with other packs than the cheapest does, and a cut can't change
  // those.
  if least.order.lines.any(line => line.optional_packs() > 0) {
    var basket = copy least
    stakes = Stakes(above.forecast, :whole_mine, :as_forecast)
    basket.fill(stakes, Tariff(basket.order.room(), money_share: 0.5))
    if basket.meets_goals() { options.push(basket) }
  }

  best = options.max_by(basket => basket.forecast.availability()) else least
  var rationed = search.rationed(least, rival: best) else return best
  if rationed.basket.meets_goals() { rationed.basket } else { best }
}

// The essential minimums alone, for the same parts and limits.
pub fn essentials_of(order: Order) -> Order {
  claim has_same_terms(result, order)

  Order.of_essentials(order.lines.map(line => line.supply), order.limits) catch _ {
    // The order itself meets the minimums within its limits, so this is never reached.
    prove false by { minimums_fit_if_any_order_does(order.lines, order.limits) }
    panic("an order covers its essentials")
  }
}

// The curve without goals, which starts from the essential minimums alone. The list of failures is
// written out so that the curve can never come to refuse a plan.
pub fn up_to(mine: Mine, order: Order) -> Curve fails TooManyFailures {
  // An Order keeps its own limits and minimums. This says that every point has the same ones.
  claim if succeeds {
    every point in result.points { has_same_terms(point.order, order) }
  }

  between(mine, Goals {}, essentials_of(order), order)
}

// Tries budgets in even steps from `least`, the cheapest order found that meets the floors, up to
// `order`, which meets all the goals. If that's cheaper still, it's the only point.
pub fn between(mine: Mine, goals: Goals, least: Order, order: Order) -> Curve
    fails TooManyFailures {
  proved require has_same_terms(least, order)
  claim if succeeds { keeps_goals(result.points, goals) }
  claim if succeeds {
    every point in result.points { point.order.total.price <= order.total.price }
  }

  claim if succeeds {
    every point in result.points { has_same_terms(point.order, order) }
  }

  var forecast = Forecast(mine, full_intervals, order.stock())
  var points: List<Point> = [Point { order, figures: forecast.figures() }]
  start = if order.total.price < least.total.price { order } else { least }
  floors = goals.without_target()
  var basket = Basket(mine, order, floors), bare = Basket(mine, start, floors)
  for step in reverse 0..steps {
    invariant has_same_parts(basket.order, order) and has_same_parts(bare.order, order)
    invariant every point in points { has_same_terms(point.order, order) }

    // Each point is cheaper than the one before, and the basket holds the last.
    invariant points.size > 0 and points[points.size - 1].order.total == basket.order.total
    invariant every at in 1..points.size {
      points[at].order.total.price < points[at - 1].order.total.price
    }

    extra = (order.total.price - start.total.price).mul_div(step, steps, :down)
      else panic("a share is no more than the whole")
    budget = start.total.price + extra
    if basket.order.total.price <= budget { continue }
    bare.set_limits(Load { ..order.limits, price: budget })
    basket = cut_back(basket, bare)
    prove basket.order.total.price <= budget
    cheaper = order.with_packs_of(basket.order) else panic("a lower budget is within the limits")
    prove cheaper.total == basket.order.total
    forecast.restock(cheaper.stock())
    points.push(Point { order: cheaper, figures: forecast.figures() })
  }

  candidates = eligible(points.reversed(), goals)
  if candidates.is_empty() { panic("the order meets the floors") }
  curve = Curve.of(candidates)

  // Only the dearest candidate can reach the target, and no point costs more than that one.
  spec dearest = candidates[candidates.size - 1].order.total.price
  prove every candidate in candidates { candidate.order.total.price <= dearest }
  prove every point in curve.points {
    point.order.total.price <= dearest
      and if reaches(point.figures, goals.target) { point.order.total.price == dearest }
  }

  if not goals.are_met(curve.last().figures) { panic("the order meets the goals") }
  curve
}

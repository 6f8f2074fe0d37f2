// Makes the plan that the planners asked for. The searches only propose orders, and a fresh
// forecast decides whether each one meets the goals.
import ./cheapest
import ./curve { Curve, Point }
import ./demand { TooManyFailures }
import ./goal { Figures, Goals }
import ./mine { Mine }
import ./order { Load, Order, Refusal }
import ./search

pub data OutOfReach {
  plain: Figures,  // of the order made without goals
  needed: Load?,   // by the cheapest order found with both limits lifted
}

fn if_it_meets(goals: Goals, mine: Mine, proposed: Order?) -> Point? {
  point = Point(mine, try proposed)
  if goals.are_met(point.figures) { point } else { none }
}

// `known` are points within the limits of `essentials`, cheapest first. If none of them meets the
// goals, the last is the order made without goals.
fn cheapest_to_meet(goals: Goals, mine: Mine, essentials: Order, known: [Point]) -> Point {
  var options = known.filter(point => goals.are_met(point.figures))
  lifted = if_it_meets(goals, mine, cheapest.without_limits(mine, goals, essentials))
  proposed = cheapest.within_limits(mine, goals, essentials, lifted?.order, options.first()?.order)
  if if_it_meets(goals, mine, proposed) is some(point) { options.push(point) }

  // This is why a run succeeds if its limits are the amounts that OutOfReach gave.
  if lifted is some(point) and point.order.under(essentials.limits) is some(order) {
    options.push(Point { ..point, order })
  }

  options.min_by(point => (point.order.total.price, -point.figures.mine))
    else fail OutOfReach { plain: known[known.size - 1].figures, needed: lifted?.order.total }
}

fn above_floors(mine: Mine, floors: Goals, plain: Curve) -> Curve {
  least = cheapest_to_meet(floors, mine, curve.essentials_of(plain.order()), plain.points).order
  if floors.are_met(plain.last().figures) {
    return curve.between(mine, floors, least, plain.order())
  }

  proposed = search.choose_above_floors(mine, floors, least, plain.order())
  best = if_it_meets(floors, mine, proposed) else return curve.between(mine, floors, least, least)
  start = if best.order.total.price < least.total.price { best.order } else { least }
  curve.between(mine, floors, start, best.order)
}

fn to_target(mine: Mine, goals: Goals, plain: Curve) -> Curve {
  // If the stock at the mine is enough, not even a free pack is ordered.
  essentials = curve.essentials_of(plain.order())
  if essentials.lines.all(line => line.packs == 0)
      and goals.are_met(Point(mine, essentials).figures) {
    return curve.between(mine, goals, essentials, essentials)
  }

  best = cheapest_to_meet(goals, mine, essentials, plain.points)
  if not goals.has_floors() { return curve.between(mine, goals, essentials, best.order) }
  least = cheapest_to_meet(goals.without_target(), mine, essentials, [best])
  curve.between(mine, goals, least.order, best.order)
}

pub fn make(mine: Mine, limits: Load, goals: Goals) -> Curve
    fails Refusal | TooManyFailures | OutOfReach {
  plain = curve.up_to(mine, search.choose_order(mine, limits))
  if goals.is_empty() { return plain }
  if goals.target is none {
    above_floors(mine, goals, plain)
  } else {
    to_target(mine, goals, plain)
  }
}

// Makes the plan that the planners asked for. The searches only propose orders, and a fresh
// forecast decides whether each one meets the goals.
import ./cheapest
import ./curve { Curve, Point, keeps_goals }
import ./demand { TooManyFailures }
import ./goal { Figures, Goal, Goals, keeps_floors, reaches }
import ./mine { Mine, is_ordered_for }
import ./order { Load, Order, Refusal, has_same_terms, minimums_fit }
import ./search

pub data OutOfReach {
  plain: Figures,  // of the order made without goals
  needed: Load?,   // by the cheapest order found with both limits lifted
}

// No order was found that meets some goals within the limits. See OutOfReach.needed.
data Unmet { needed: Load? }

fn if_it_meets(goals: Goals, mine: Mine, proposed: Order?) -> Point? {
  claim if succeeds and result is some(point) {
    proposed == point.order and goals.are_met(point.figures)
  }

  point = Point(mine, try proposed)
  if goals.are_met(point.figures) { point } else { none }
}

// The most available of the cheapest.
fn cheapest_of(points: [Point]) -> Point? {
  claim (result is none) == points.is_empty()
  claim if result is some(best) {
    (any point in points { identical(point, best) })
      and every point in points { best.order.total.price <= point.order.total.price }
  }

  least = (try points.min_by(point => point.order.total.price)).order.total.price
  points.filter(point => point.order.total.price == least).max_by(point => point.figures.mine)
}

// The cheapest order found that meets the goals within the limits of `essentials`. `known` are any
// orders within those limits, and it's no dearer than one of them that meets the goals.
fn cheapest_to_meet(goals: Goals, mine: Mine, essentials: Order, known: [Point]) -> Point {
  proved require every point in known { has_same_terms(point.order, essentials) }
  claim if succeeds { has_same_terms(result.order, essentials) }
  claim if fails Unmet { .. } {
    every point in known { not goals.are_met(point.figures) }
  }

  claim if succeeds {
    every point in known {
      if goals.are_met(point.figures) { result.order.total.price <= point.order.total.price }
    }
  }

  // The amounts that are asked for are more than were given.
  claim if fails Unmet { needed: some(load) } { not load.is_within(essentials.limits) }

  var options = known.filter(point => goals.are_met(point.figures))
  lifted = if_it_meets(goals, mine, cheapest.without_limits(mine, goals, essentials))
  proposed =
    cheapest.within_limits(mine, goals, essentials, lifted?.order, cheapest_of(options)?.order)
  if if_it_meets(goals, mine, proposed) is some(point) { options.push(point) }

  // This is why a run succeeds if its limits are the amounts that OutOfReach gave.
  if lifted is some(point) and essentials.with_packs_of(point.order) is some(order) {
    options.push(Point { ..point, order })
  }

  cheapest_of(options) else fail Unmet { needed: lifted?.order.total }
}

spec fn is_on_terms(curve: Curve, order: Order) -> Bool {
  every point in curve.points { has_same_terms(point.order, order) }
}

// The most available order that meets the floors, and its curve. `plain` is the plan without goals.
fn above_floors(mine: Mine, floors: Goals, plain: Curve) -> Curve {
  proved require is_on_terms(plain, plain.order())
  claim if succeeds {
    is_on_terms(result, plain.order()) and keeps_goals(result.points, floors)
  }

  least = cheapest_to_meet(floors, mine, curve.essentials_of(plain.order()), plain.points).order
  if floors.are_met(plain.last().figures) {
    return curve.between(mine, floors, least, plain.order())
  }

  proposed = search.choose_above_floors(mine, floors, least, plain.order())
  curve.between(mine, floors, least, if_it_meets(floors, mine, proposed)?.order else least)
}

// The cheapest order that meets the target and any floors, and its curve.
fn to_target(mine: Mine, goals: Goals, plain: Curve) -> Curve {
  proved require is_on_terms(plain, plain.order())
  claim if succeeds {
    is_on_terms(result, plain.order()) and keeps_goals(result.points, goals)
  }

  claim if goals.has_floors() and above_floors(mine, goals.without_target(), plain) succeeds {
    alone = above_floors(mine, goals.without_target(), plain).last()
    if goals.are_met(alone.figures) {
      not fails Unmet { .. }
        and if succeeds { result.order().total.price <= alone.order.total.price }
    }
  }

  // If the stock at the mine is enough, not even a free pack is ordered.
  essentials = curve.essentials_of(plain.order())
  if essentials.lines.all(line => line.packs == 0)
      and goals.are_met(Point(mine, essentials).figures) {
    return curve.between(mine, goals, essentials, essentials)
  }

  if not goals.has_floors() {
    best = cheapest_to_meet(goals, mine, essentials, plain.points)
    return curve.between(mine, goals, essentials, best.order)
  }

  // The plan for the floors alone is made first, so that a target never does worse than that.
  floors = goals.without_target()
  floored = above_floors(mine, floors, plain).points catch Unmet(_) { List<Point>() }
  best = cheapest_to_meet(goals, mine, essentials, floored + plain.points)
  least = floored.first() else cheapest_to_meet(floors, mine, essentials, [best])
  curve.between(mine, goals, least.order, best.order)
}

pub fn make(mine: Mine, limits: Load, goals: Goals) -> Curve
    fails Refusal | TooManyFailures | OutOfReach {
  claim (fails Refusal { .. }) == not minimums_fit(mine.parts.map(part => part.supply), limits)
  claim if fails OutOfReach { .. } { not goals.is_empty() }
  claim if succeeds { keeps_goals(result.points, goals) }
  claim if succeeds {
    every point in result.points { is_ordered_for(point.order, mine, limits) }
  }

  plain = curve.up_to(mine, search.choose_order(mine, limits))
  if goals.is_empty() { return plain }

  {
    if goals.target is none {
      above_floors(mine, goals, plain)
    } else {
      to_target(mine, goals, plain)
    }
  } catch Unmet(unmet) {
    fail OutOfReach { plain: plain.last().figures, needed: unmet.needed }
  }
}

// If the floors alone lead to some availability, a target no higher is met, and costs no more.
pub proof fn target_is_no_worse_than_floors_alone(
  mine: Mine,
  limits: Load,
  floors: Goals,
  target: Goal,
) {
  require floors.has_floors() and floors.target is none and make(mine, limits, floors) succeeds

  spec alone = make(mine, limits, floors).last()

  require reaches(alone.figures, target)

  spec both = Goals { ..floors, target }
  claim not make(mine, limits, both) fails OutOfReach { .. }
  claim if make(mine, limits, both) succeeds {
    make(mine, limits, both).order().total.price <= alone.order.total.price
  }

  // Both runs make the same plan without goals, and the same one for the floors.
  spec plain = curve.up_to(mine, search.choose_order(mine, limits))
  prove both.without_target() == floors
  prove identical(above_floors(mine, floors, plain).last(), alone)
  prove keeps_floors(alone.figures, both.floors) and reaches(alone.figures, both.target)
  prove not to_target(mine, both, plain) fails Unmet { .. }
  prove if make(mine, limits, both) succeeds {
    to_target(mine, both, plain) succeeds
      and identical(make(mine, limits, both), to_target(mine, both, plain))
  }

  prove if to_target(mine, both, plain) succeeds {
    to_target(mine, both, plain).order().total.price <= alone.order.total.price
  }
}

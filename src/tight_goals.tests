// Measures how often and how far the orders for goals miss the best, on drawn mines with tight
// allowances.
import math
import random { Rng }
import ./curve { Point }
import ./drawn_mines { Shape, draw_uneven_mine, essential_load, load_of, packs_needed }
import ./every_order { Asked, Outcome, draw_goals, every_outcome, meets }
import ./goal { Goals }
import ./mine { Mine }
import ./order { Kilograms, Load, no_limits }
import ./plan { OutOfReach }
import ./search

// `rivals` are orders that meet the goals within the limits. There's at least one.
data Task { mine: Mine, limits: Load, goals: Goals, rivals: List<Outcome> }

fn draw_shape(edit rng: Rng) -> Shape {
  if rng.chance(0.5) { :flat } else { Shape.all[rng.below(Shape.all.size)] }
}

// The best order for someone who has drawn limits, and cares for the machines in drawn proportions.
fn draw_favorite(outcomes: [Outcome], edit rng: Rng) -> Outcome {
  some_order = outcomes[rng.below(outcomes.size)]
  cares = some_order.figures.machines.map(_ => rng.float().powi(2))
  outcomes
      .filter(it => it.load.is_within(some_order.load))
      .max_by(it => math.dot(cares, it.figures.machines))
    else panic("an order fits its own load")
}

// The goals come from such an order, and the allowance is just its weight. It's tight: some heavier
// order meets the goals for less money than any that fits. Every possible order is tried.
fn draw_task(asked: Asked, edit rng: Rng) -> Task {
  loop {
    mine = draw_uneven_mine(draw_shape(edit rng), rng.between(4, 7), edit rng)
    weight = essential_load(mine).weight + Kilograms(rng.between(150, 250))
    outcomes = every_outcome(mine, Load { ..no_limits, weight })
    for _ in 0..20 {
      favorite = draw_favorite(outcomes, edit rng)
      goals = draw_goals(favorite.figures, asked, edit rng)
      limits = Load { ..favorite.load, price: favorite.load.price * rng.between(1, 4) }
      meeting = outcomes.filter(it => meets(it.figures, goals))
      cheapest =
        meeting.min_by(it => (it.load.price, it.load.weight)) else panic("the favorite does")
      if cheapest.load.is_within(limits) { continue }
      return Task { mine, limits, goals, rivals: meeting.filter(it => it.load.is_within(limits)) }
    }
  }
}

// A mine of 10 to 30 parts has too many orders to try. So the one rival is the order that's made
// without goals when its machines have drawn importances.
fn draw_larger_task(asked: Asked, edit rng: Rng) -> Task {
  mine = draw_uneven_mine(draw_shape(edit rng), rng.between(10, 30), edit rng)
  var reweighted = copy mine
  for edit machine in reweighted.machines { machine.importance *= (100.0).pow(rng.float()) }
  means = load_of(mine, mine.parts.map(part => packs_needed(part.supply) + rng.below(3)))
  favorite = Point(mine, search.choose_order(reweighted, Load { ..means, price: means.price * 2 }))
  load = favorite.order.total
  Task {
    mine,
    limits: Load { ..load, price: load.price * rng.between(1, 4) },
    goals: draw_goals(favorite.figures, asked, edit rng),
    rivals: [Outcome { load, figures: favorite.figures }],
  }
}

type Scale = small | larger

data Misses {
  out_of_reach: Int = 0,
  dearer: List<F64> = [],          // with a target, as a share of the least cost
  less_available: List<F64> = [],  // with floors alone, as a share of the year
}

// Plans `count` mines, which are numbered from `first`.
fn misses_of(scale: Scale, asked: Asked, first: Int, count: Int) -> Misses {
  var misses = Misses {}
  for number in first..first + count {
    var rng = random.new(u64(Asked.all.size * number + Int(asked)))
    Task { mine, limits, goals, rivals } = match scale {
      :small => draw_task(asked, edit rng)
      :larger => draw_larger_task(asked, edit rng)
    }

    placed = plan.make(mine, limits, goals).last() catch OutOfReach(_) {
      misses.out_of_reach += 1
      continue
    }

    if asked is :floors {
      most = rivals.map(it => it.figures.mine).max() else panic("there's a rival")
      if most > placed.figures.mine + 1e-6 {
        misses.less_available.push(most - placed.figures.mine)
      }
    } else {
      least = rivals.map(it => it.load.price).min() else panic("there's a rival")
      cost = placed.order.total.price
      if cost > least { misses.dearer.push(F64(cost) / F64(least) - 1) }
    }
  }

  misses
}

test "with a tight allowance, goals that can be met are, by the best order that meets them" {
  set_time_limit(120s)
  expect misses_of(:small, each(Asked.all), first: 25 * each(0..4), count: 25) == Misses {}
}

test "on larger mines, the order is as good as one that's known to meet the goals" {
  set_time_limit(120s)
  expect misses_of(:larger, each(Asked.all), first: each(0..4), count: 1) == Misses {}
}

// Looks for a better order that meets some goals, by going back and forth between orders that meet
// them and orders that fit the limits. With a tight allowance, few orders do both, and they can be
// too far apart for an exchange to get from one to the next.
//
// Each round adds or removes a pack of a drawn part, and leaves the other parts to make up for it.
// Every order that's looked at on the way is a candidate.
import random { Rng }
import ./basket { least_gain }
import ./forecast_cache { ForecastCache }
import ./goal { Aim, Figures, Goal, Goals }
import ./mine { Mine }
import ./order { Load, Order, no_limits }
import ./tariff { Tariff }

// Its order may miss the goals, and be over the limits.
data Trial { order: Order, figures: Figures }

fn Trial.beats(self, other: Trial, aim: Aim) -> Bool {
  if aim is :cheapest and @order.total.price != other.order.total.price {
    return @order.total.price < other.order.total.price
  }

  @figures.mine > other.figures.mine + least_gain
}

// The price and the weight, which shouldn't go over their bars.
fn Trial.loads(self) -> List<F64> { [F64(@order.total.price), F64(@order.total.weight)] }

// The downtime of the mine and of each kind of machine, which shouldn't either.
fn Trial.downtimes(self) -> List<F64> {
  [1 - @figures.mine] + @figures.machines.map(share => 1 - share)
}

// The most that some amounts may be, and how much each counts against the others.
data Bars { heights: List<F64>, weights: List<F64> }

fn Bars.are_kept(self, amounts: [F64]) -> Bool {
  every at in 0..amounts.size { amounts[at] <= @heights[at] }
}

// How much worse `after` is than `before`. A change below a bar counts only by the share `below`.
fn Bars.strain(self, before: [F64], after: [F64], below: F64) -> F64 {
  var strain = 0.0
  for at, height in @heights {
    above = max(after[at], height) - max(before[at], height)
    strain += @weights[at] * (above + below * (after[at] - before[at] - above))
  }

  strain
}

// Makes each bar that these amounts are over count for more.
fn Bars.stress(edit self, amounts: [F64]) {
  for at, amount in amounts {
    if amount > @heights[at] { @weights[at] *= 1.5 }
  }

  total = @weights.sum()
  for edit weight in @weights { weight /= total }
}

// A figure that rounds up to a goal meets it.
fn most_downtime(goal: Goal?) -> F64 { 1 - (F64(goal else return 1) - 0.005) / 100 }

type Seesaw {
  aim: Aim,
  goals: Goals,
  limits: Load,
  // The limits and the goals. The first bar of one of them is kept just below the best order so
  // far.
  load_bars: Bars,
  downtime_bars: Bars,
  cache: ForecastCache,
  rng: Rng,
  best: Trial? = none,
  rounds_in_vain: Int = 0,
}

// See ForecastCache.work. This takes about half a second, in which a mine of hundreds of parts gets
// almost nowhere. It loses less by that, since one pack is a small share of its order.
const effort = 4_000_000

// How many rounds may go by without an improvement.
fn patience(mine: Mine) -> Int {
  if mine.parts.is_empty() { 0 } else { 40 + 10 * mine.parts.size }
}

const swings_in_round = 4
const moves_in_swing = 6

fn Seesaw.has_time(self) -> Bool { @cache.work < effort }

// Forecasts an order, and keeps it if it's the best so far.
fn Seesaw.look_at(edit self, take order: Order) -> Trial {
  trial = Trial { figures: @cache.figures(order.stock()), order }
  if @best is some(best) and not trial.beats(best, @aim) { return trial }
  if not trial.order.total.is_within(@limits) or not @goals.are_met(trial.figures) { return trial }
  match @aim {
    :cheapest => @load_bars.heights[0] = F64(trial.order.total.price) - 0.005
    :most_available => @downtime_bars.heights[0] = 1 - trial.figures.mine - least_gain
  }

  @best = trial
  @rounds_in_vain = 0
  trial
}

// Adding packs toward the goals, or removing them toward the limits.
type Direction = up | down

fn moved(from: Order, part: Size, packs: Int, direction: Direction) -> Order {
  var order = copy from
  match direction {
    :up => order.add(part, packs)
    :down => order.remove(part, packs)
  }

  order
}

data Swing {
  direction: Direction,
  except: Size,
  below: F64,   // See Bars.strain.
  stride: F64,  // the share of a part's packs that's moved at once, if that's more than one
}

// Otherwise a free pack that does next to nothing would always be the best value.
const least_help = 1e-12

// The move that does most for the bars that it helps, against what it does to the others.
fn Seesaw.best_move(edit self, from: Trial, swing: Swing) -> Trial? {
  var best: Trial? = none, best_value = 0.0
  for part, line in from.order.lines {
    if not @has_time() { return none }
    packs = max(1, (F64(line.packs) * swing.stride).to_int() else panic("it's a share of an Int"))
    order = moved(from.order, part, packs, swing.direction)
    if part == swing.except or order.lines[part].packs == line.packs { continue }

    trial = @look_at(order)
    load = @load_bars.strain(from.loads(), trial.loads(), swing.below)
    downtime = @downtime_bars.strain(from.downtimes(), trial.downtimes(), swing.below)
    (help, harm) = if swing.direction is :up { (-downtime, load) } else { (-load, downtime) }
    value = help / max(harm, 1e-300)
    if help > least_help and value > best_value {
      best = trial
      best_value = value
    }
  }

  best
}

// Makes a few moves in one direction. How they're valued is drawn, so that rounds differ.
fn Seesaw.swing(edit self, edit trial: Trial, direction: Direction, except: Size) {
  below = (0.01).pow(@rng.float())
  swing = Swing { direction, except, below, stride: 0.1 * (0.01).pow(@rng.float()) }
  for _ in 0..moves_in_swing {
    is_done = match direction {
      :up => @downtime_bars.are_kept(trial.downtimes())
      :down => @load_bars.are_kept(trial.loads())
    }

    if is_done { break }
    trial = @best_move(trial, swing) else break
  }

  match direction {
    :up => @load_bars.stress(trial.loads())
    :down => @downtime_bars.stress(trial.downtimes())
  }
}

// Goes on from where the last round ended, or now and then from the best order.
fn Seesaw.round(edit self, last: Trial) -> Trial {
  @rounds_in_vain += 1
  order = if @best is some(best) and @rng.chance(0.3) { best.order } else { last.order }
  part = @rng.below(order.lines.size)
  removes = order.lines[part].optional_packs() > 0 and @rng.chance(0.5)
  var trial = @look_at(moved(order, part, 1, if removes { :down } else { :up }))
  first = @rng.below(2)
  for at in first..first + swings_in_round {
    @swing(edit trial, Direction.all[at % 2], except: part)
  }

  trial
}

// The best order found that meets the goals within `limits`, starting from one that needn't do
// either. The result has no limits of its own.
pub fn best_order(mine: Mine, goals: Goals, aim: Aim, limits: Load, take start: Order) -> Order? {
  tariff = Tariff(Load { ..limits, price: min(limits.price, start.total.price) }, 0.5)
  var seesaw = Seesaw {
    aim,
    goals,
    limits,
    load_bars: Bars {
      heights: [F64(limits.price), F64(limits.weight)],
      weights: [tariff.per_price, tariff.per_kilogram],
    },
    downtime_bars: Bars {
      heights: [most_downtime(goals.target)] + goals.floors.map(most_downtime),
      weights: [1.0] + goals.floors.map(floor => if floor is none { 0.0 } else { 0.3 }),
    },
    cache: ForecastCache(mine, start.stock()),
    rng: random.new(1),  // The seed is fixed, so that the same files give the same report.
  }

  start.set_limits(no_limits)
  var trial = seesaw.look_at(start)
  while seesaw.has_time() and seesaw.rounds_in_vain < patience(mine) { trial = seesaw.round(trial) }

  seesaw.best?.order
}

// Looks for a better order that meets some goals, by going back and forth between orders that meet
// them and orders that fit the limits. With a tight allowance, few orders do both, and they can be
// too far apart for an exchange to get from one to the next.
//
// Each round adds or removes a pack of a drawn part, and leaves the other parts to make up for it.
// Every order that's looked at on the way is a candidate.
import random { Rng }
import ./basket { least_gain }
import ./forecast_cache { ForecastCache }
import ./goal { Aim, Figures, Goal, Goals }
import ./mine { Mine }
import ./order { Load, Order, no_limits }
import ./tariff { Tariff }

// Its order may miss the goals, and be over the limits.
data Trial { order: Order, figures: Figures }

fn Trial.beats(self, other: Trial, aim: Aim) -> Bool {
  if aim is :cheapest and @order.total.price != other.order.total.price {
    return @order.total.price < other.order.total.price
  }

  @figures.mine > other.figures.mine + least_gain
}

// An amount that shouldn't go over its bar.
type Measure = price | weight | mine_downtime | machine_downtime(Size)

fn Trial.amount(self, measure: Measure) -> F64 {
  match measure {
    :price => F64(@order.total.price)
    :weight => F64(@order.total.weight)
    :mine_downtime => 1 - @figures.mine
    :machine_downtime(machine) => 1 - @figures.machines[machine]
  }
}

// The most that an amount may be, and how much it counts against the others.
data Bar { measure: Measure, height: F64, importance: F64 }

data Bars { items: List<Bar> }

fn Bars.are_kept(self, trial: Trial) -> Bool {
  @items.all(bar => trial.amount(bar.measure) <= bar.height)
}

fn Bars.set_height(edit self, measure: Measure, height: F64) {
  edit bar = @items.first_where(bar => bar.measure == measure) else panic("the measure has a bar")
  bar.height = height
}

// How much worse `to` is than `from`. A change below a bar counts only by the share `below`.
fn Bars.strain(self, from: Trial, to: Trial, below: F64) -> F64 {
  var strain = 0.0
  for bar in @items {
    before = from.amount(bar.measure)
    after = to.amount(bar.measure)
    above = max(after, bar.height) - max(before, bar.height)
    strain += bar.importance * (above + below * (after - before - above))
  }

  strain
}

// A bar counts this many times more after each swing that ends over it, so that the next tries
// harder to keep it.
const stress_factor = 1.5

fn Bars.stress(edit self, trial: Trial) {
  for edit bar in @items {
    if trial.amount(bar.measure) > bar.height { bar.importance *= stress_factor }
  }

  total = @items.sum(bar => bar.importance)
  for edit bar in @items { bar.importance /= total }
}

// At first, money and weight count alike, against what the order costs and what it may weigh.
fn Bars.of_limits(limits: Load, start: Order) -> Bars {
  tariff = Tariff(Load { ..limits, price: min(limits.price, start.total.price) }, money_share: 0.5)
  Bars {
    items: [
      Bar { measure: :price, height: F64(limits.price), importance: tariff.per_price },
      Bar { measure: :weight, height: F64(limits.weight), importance: tariff.per_kilogram },
    ],
  }
}

// A figure that's this many percentage points short of a goal still rounds up to it.
const rounding_margin = 0.005

fn most_downtime(goal: Goal?) -> F64 { 1 - (F64(goal else return 1) - rounding_margin) / 100 }

// What a floor counts for at first, where the whole mine counts for 1.
const floor_importance = 0.3

fn Bars.of_goals(goals: Goals) -> Bars {
  var items: List<Bar> = [
    Bar { measure: :mine_downtime, height: most_downtime(goals.target), importance: 1 },
  ]

  for machine, floor in goals.floors {
    importance = if floor is none { 0.0 } else { floor_importance }
    items.push(Bar {
      measure: :machine_downtime(machine),
      height: most_downtime(floor),
      importance,
    })
  }

  Bars { items }
}

type Seesaw {
  aim: Aim,
  goals: Goals,
  limits: Load,
  // The limits and the goals. The bar that the aim is about, the price or the mine's downtime, is
  // kept just below the best order so far.
  load_bars: Bars,
  downtime_bars: Bars,
  cache: ForecastCache,
  rng: Rng,
  best: Trial? = none,
  rounds_in_vain: Int = 0,
}

// See ForecastCache.work. This takes about half a second, in which a mine of hundreds of parts gets
// almost nowhere. It loses less by that, since one pack is a small share of its order.
const effort = 4_000_000

// How many rounds may go by without an improvement.
fn patience(mine: Mine) -> Int {
  if mine.parts.is_empty() { 0 } else { 40 + 10 * mine.parts.size }
}

const swings_in_round = 4
const moves_in_swing = 6

fn Seesaw.has_time(self) -> Bool { @cache.work < effort }

// Prices are whole cents, so a bar that's this far below one is kept by just the cheaper orders.
const half_a_cent = 0.005

// Forecasts an order, and keeps it if it's the best so far.
fn Seesaw.look_at(edit self, take order: Order) -> Trial {
  trial = Trial { figures: @cache.figures(order.stock()), order }
  if @best is some(best) and not trial.beats(best, @aim) { return trial }
  if not trial.order.total.is_within(@limits) or not @goals.are_met(trial.figures) { return trial }
  match @aim {
    :cheapest => @load_bars.set_height(:price, trial.amount(:price) - half_a_cent)
    :most_available =>
      @downtime_bars.set_height(:mine_downtime, trial.amount(:mine_downtime) - least_gain)
  }

  @best = trial
  @rounds_in_vain = 0
  trial
}

// Adding packs toward the goals, or removing them toward the limits.
type Direction = up | down

fn moved(from: Order, part: Size, packs: Int, direction: Direction) -> Order {
  var order = copy from
  match direction {
    :up => order.add(part, packs)
    :down => order.remove(part, packs)
  }

  order
}

data Swing {
  direction: Direction,
  except: Size,
  below: F64,   // See Bars.strain.
  stride: F64,  // the share of a part's packs that's moved at once, if that's more than one
}

// Otherwise a free pack that does next to nothing would always be the best value.
const least_help = 1e-12

// A move that does no harm is valued as if it did this much, so that such moves rank by their help.
const least_harm = 1e-300

// The move that does most for the bars that it helps, against what it does to the others.
fn Seesaw.best_move(edit self, from: Trial, swing: Swing) -> Trial? {
  var best: Trial? = none, best_value = 0.0
  for part, line in from.order.lines {
    if not @has_time() { return none }
    packs = max(1, (F64(line.packs) * swing.stride).to_int() else panic("it's a share of an Int"))
    order = moved(from.order, part, packs, swing.direction)
    if part == swing.except or order.lines[part].packs == line.packs { continue }

    trial = @look_at(order)
    load = @load_bars.strain(from, trial, swing.below)
    downtime = @downtime_bars.strain(from, trial, swing.below)
    (help, harm) = if swing.direction is :up { (-downtime, load) } else { (-load, downtime) }
    value = help / max(harm, least_harm)
    if help > least_help and value > best_value {
      best = trial
      best_value = value
    }
  }

  best
}

const least_drawn_share = 0.01

// From that share up to 1, with each order of magnitude as likely as the next.
fn draw_share(edit rng: Rng) -> F64 { least_drawn_share.pow(rng.float()) }

// See Swing.stride.
const longest_stride = 0.1

// Makes a few moves in one direction. How they're valued is drawn, so that rounds differ.
fn Seesaw.swing(edit self, edit trial: Trial, direction: Direction, except: Size) {
  below = draw_share(edit @rng)
  swing = Swing { direction, except, below, stride: longest_stride * draw_share(edit @rng) }
  for _ in 0..moves_in_swing {
    is_done = match direction {
      :up => @downtime_bars.are_kept(trial)
      :down => @load_bars.are_kept(trial)
    }

    if is_done { break }
    trial = @best_move(trial, swing) else break
  }

  match direction {
    :up => @load_bars.stress(trial)
    :down => @downtime_bars.stress(trial)
  }
}

// A round goes on from where the last one ended, or with this chance from the best order so far.
const chance_to_restart = 0.3

fn Seesaw.round(edit self, last: Trial) -> Trial {
  @rounds_in_vain += 1
  order = if @best is some(best) and @rng.chance(chance_to_restart) {
    best.order
  } else {
    last.order
  }

  part = @rng.below(order.lines.size)
  removes = order.lines[part].optional_packs() > 0 and @rng.chance(0.5)
  var trial = @look_at(moved(order, part, 1, if removes { :down } else { :up }))
  first = @rng.below(2)
  for at in first..first + swings_in_round {
    @swing(edit trial, Direction.all[at % 2], except: part)
  }

  trial
}

// The best order found that meets the goals within `limits`, starting from one that needn't do
// either. The result has no limits of its own.
pub fn best_order(mine: Mine, goals: Goals, aim: Aim, limits: Load, take start: Order) -> Order? {
  var seesaw = Seesaw {
    aim,
    goals,
    limits,
    load_bars: Bars.of_limits(limits, start),
    downtime_bars: Bars.of_goals(goals),
    cache: ForecastCache(mine, start.stock()),
    rng: random.new(1),  // The seed is fixed, so that the same files give the same report.
  }

  start.set_limits(no_limits)
  var trial = seesaw.look_at(start)
  while seesaw.has_time() and seesaw.rounds_in_vain < patience(mine) { trial = seesaw.round(trial) }

  seesaw.best?.order
}

// An order and its forecast, changed together, a few packs at a time. Which packs to add is
// decided in filling.stet, and which to remove in shrinking.stet.
part filling, shrinking

import graph
import ./effort
import ./forecast { Forecast }
import ./goal { Goals }
import ./goal_tracker { GoalTracker }
import ./mine { Mine }
import ./offers { Offer, Offers }
import ./order { Load, Order, Packs, Weight, has_same_parts, has_same_terms, landed }
import ./pipeline { Moments }
import ./stakes { Stakes }
import ./tariff { Tariff }

// Packs that add less than a second of running time a year aren't worth shipping.
pub const least_gain = 1.0 / (365 * 24 * 3600)

// The part of the way to a part's expected need that's covered in one step.
const stride_fraction = 1.0 / 16
const widest_stride_fraction = 0.5

pub type Basket {
  pub readonly order: Order,
  pub readonly forecast: Forecast,
  // This is none without goals. It only catches up with the stock when it's read.
  tracker: GoalTracker?,
}
  claim @forecast.stock.size == @order.lines.size
  // This is about each method, since squeeze_in puts the forecast a pack ahead while it works.
  claim every method {
    @order.lines.size == old @order.lines.size and every part in 0..@order.lines.size {
      if is_counted(old self, part) { is_counted(self, part) }
    }
  }

// Whether the forecast counts just the pieces of a part that are on hand or in the order.
spec fn is_counted(basket: Basket, part: Int) -> Bool {
  basket.forecast.stock[part] == landed(basket.order.lines[part])
}

// Only `remove` ever takes away a pack that one of the goals needs.
pub fn Basket.new(mine: Mine, take order: Order, goals: Goals = Goals {}) -> Basket {
  claim if succeeds {
    every part in 0..result.order.lines.size { is_counted(result, part) }
  }

  Basket.with_intervals(mine, order, goals, effort.intervals_for(mine))
}

// `intervals` is how finely the forecast divides the year.
fn Basket.with_intervals(mine: Mine, take order: Order, goals: Goals, intervals: Int) -> Basket {
  claim if succeeds { result.order == old order }
  claim if succeeds {
    every part in 0..result.order.lines.size { is_counted(result, part) }
  }

  stock = order.stock()
  forecast = Forecast(mine, intervals, stock)
  tracker = if goals.is_empty() { none } else { some(GoalTracker(mine, goals, stock)) }
  Basket { order, forecast, tracker }
}

pub fn Basket.meets_goals(edit self) -> Bool {
  claim @order == old @order

  edit tracker = @tracker else return true
  tracker.follow(@forecast.stock)
  tracker.is_met()
}

// The mine's availability, by the full forecast if there are goals.
pub fn Basket.judged_availability(edit self) -> F64 {
  claim @order == old @order

  edit tracker = @tracker else return @forecast.availability()
  tracker.follow(@forecast.stock)
  tracker.figures.mine
}

// The pieces of a part that will be out of use at the end of the year.
fn Basket.need(self, part: Size) -> Moments {
  @forecast.outlooks[part].pipelines.last() else panic("a year has checkpoints")
}

// Valuing a subpart means working out each assembly above it again. It's quick enough if that's no
// more than this many parts, counting the subpart itself.
const quick_to_value = 16

// How many times over a part exceeds that. It's 1 for most parts. One that's in many assemblies is
// valued this much less often, and moved in strides this much longer.
fn Basket.slowness(self, part: Size) -> Int {
  @forecast.affected[part].size.ceil_div(quick_to_value)
}

// How many packs to move at once. It's one for most parts, and more for those that are used by the
// hundred, until their stock is close to what they need.
fn Basket.stride(self, part: Size) -> Packs {
  line = @order.lines[part]
  need = @need(part)
  fraction = min(stride_fraction * F64(@slowness(part)), widest_stride_fraction)
  pieces = max((need.mean - F64(line.stock())).abs(), need.variance.sqrt()) * fraction
  packs = (pieces / F64(line.supply.pack_size)).floor().to_int() else panic("the need is finite")
  max(packs, 1)
}

// `packs` is negative to take some away.
fn Basket.gain_from(edit self, part: Size, packs: Int, stakes: Stakes) -> F64 {
  line = @order.lines[part]
  stakes.gain_from(edit @forecast, part, line.stock() + packs * line.supply.pack_size)
}

fn Basket.add(edit self, part: Size, packs: Packs) {
  @order.add(part, packs)
  @forecast.set_stock(part, @order.lines[part].stock())
}

pub fn Basket.remove(edit self, part: Size, packs: Packs) {
  @order.remove(part, packs)
  @forecast.set_stock(part, @order.lines[part].stock())
}

pub fn Basket.set_limits(edit self, limits: Load) {
  require @order.total.is_within(limits)

  @order.set_limits(limits)
}

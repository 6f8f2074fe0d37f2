// An order and its forecast, changed together, a few packs at a time.
import graph
import ./effort
import ./forecast { Forecast }
import ./goal { Goals }
import ./goal_tracker { GoalTracker }
import ./mine { Mine }
import ./offers { Offer, Offers }
import ./order { Load, Order, Packs, Weight, has_same_parts, has_same_terms, landed }
import ./pipeline { Moments }
import ./stakes { Stakes }
import ./tariff { Tariff }

// Packs that add less than a second of running time a year aren't worth shipping.
pub const least_gain = 1.0 / (365 * 24 * 3600)

// A goal of 100% can need packs that add far less than that, so gains toward goals are scaled up.
const goal_urgency = 1000.0

// The part of the way to a part's expected need that's covered in one step.
const stride_fraction = 1.0 / 16
const widest_stride_fraction = 0.5

pub type Basket {
  pub readonly order: Order,
  pub readonly forecast: Forecast,
  // if there are goals. It only catches up with the stock when it's read.
  tracker: GoalTracker?,
}
  claim @forecast.stock.size == @order.lines.size
  // This is about each method, since squeeze_in puts the forecast a pack ahead while it works.
  claim every method {
    @order.lines.size == old @order.lines.size and every part in 0..@order.lines.size {
      if is_counted(old self, part) { is_counted(self, part) }
    }
  }

// Whether the forecast counts just the pieces of a part that are on hand or in the order.
spec fn is_counted(basket: Basket, part: Int) -> Bool {
  basket.forecast.stock[part] == landed(basket.order.lines[part])
}

// Only `remove` ever takes away a pack that one of the goals needs.
pub fn Basket.new(mine: Mine, take order: Order, goals: Goals = Goals {}) -> Basket {
  Basket.with_intervals(mine, order, goals, effort.intervals_for(mine))
}

// `intervals` is how finely the forecast divides the year.
fn Basket.with_intervals(mine: Mine, take order: Order, goals: Goals, intervals: Int) -> Basket {
  claim if succeeds { result.order == old order }
  claim if succeeds {
    every part in 0..result.order.lines.size { is_counted(result, part) }
  }

  stock = order.stock()
  forecast = Forecast(mine, intervals, stock)
  tracker = if goals.is_empty() { none } else { some(GoalTracker(mine, goals, stock)) }
  Basket { order, forecast, tracker }
}

pub fn Basket.meets_goals(edit self) -> Bool {
  claim @order == old @order

  edit tracker = @tracker else return true
  tracker.follow(@forecast.stock)
  tracker.is_met()
}

// The mine's availability, by the full forecast if there are goals.
pub fn Basket.judged_availability(edit self) -> F64 {
  claim @order == old @order

  edit tracker = @tracker else return @forecast.availability()
  tracker.follow(@forecast.stock)
  tracker.figures.mine
}

// The pieces of a part that will be out of use at the end of the year.
fn Basket.need(self, part: Size) -> Moments {
  @forecast.outlooks[part].pipelines.last() else panic("a year has checkpoints")
}

// Valuing a subpart means working out each assembly above it again. This is 1 for most parts, and
// more for one that's in many assemblies, which is then valued less often and moved in longer
// strides.
fn Basket.slowness(self, part: Size) -> Int { @forecast.affected[part].size.ceil_div(16) }

// How many packs to move at once. It's one for most parts, and more for those that are used by the
// hundred, until their stock is close to what they need.
fn Basket.stride(self, part: Size) -> Packs {
  line = @order.lines[part]
  need = @need(part)
  fraction = min(stride_fraction * F64(@slowness(part)), widest_stride_fraction)
  pieces = max((need.mean - F64(line.stock())).abs(), need.variance.sqrt()) * fraction
  packs = (pieces / F64(line.supply.pack_size)).floor().to_int() else panic("the need is finite")
  max(packs, 1)
}

// `packs` is negative to take some away.
fn Basket.gain_from(edit self, part: Size, packs: Int, stakes: Stakes) -> F64 {
  line = @order.lines[part]
  stakes.gain_from(edit @forecast, part, line.stock() + packs * line.supply.pack_size)
}

fn Basket.offer_to_add(edit self, part: Size, stakes: Stakes, tariff: Tariff) -> Offer? {
  packs = @order.packs_that_fit(part, @stride(part))
  if packs == 0 { return none }
  gain = @gain_from(part, packs, stakes)
  if gain < least_gain { return none }
  Offer { part, packs, value: gain / F64(packs) / tariff.cost(@order.lines[part].supply.pack) }
}

fn Basket.add(edit self, part: Size, packs: Packs) {
  @order.add(part, packs)
  @forecast.set_stock(part, @order.lines[part].stock())
}

pub fn Basket.remove(edit self, part: Size, packs: Packs) {
  @order.remove(part, packs)
  @forecast.set_stock(part, @order.lines[part].stock())
}

// Removes these packs, or fewer if a goal needs the rest. Returns false if it needs them all.
fn Basket.remove_spare(edit self, part: Size, packs: Packs) -> Bool {
  claim has_same_terms(@order, old @order)

  var spare = packs
  if edit @tracker is some(tracker) {
    tracker.follow(@forecast.stock)
    line = @order.lines[part]
    while not tracker.try_stock(part, line.stock() - spare * line.supply.pack_size) {
      if spare <= 1 { return false }
      spare /= 2
    }
  }

  @remove(part, spare)
  true
}

pub fn Basket.set_limits(edit self, limits: Load) {
  require @order.total.is_within(limits)

  @order.set_limits(limits)
}

// While an assembly is short of its need, the forecast understates what its subparts are worth, and
// can even show a loss from buying them. So their offers go stale when it's bought.
fn Basket.parts_undervalued_by(self, assembly: Size) -> List<Size> {
  if F64(@order.lines[assembly].stock()) >= @need(assembly).mean { return [] }
  inside = graph.reachable(
    [assembly],
    part => @forecast.demand.parts[part].waits.map(wait => wait.subpart),
  )
  inside.keys().filter(part => part != assembly)
}

// Adds the packs that are the best value. Returns false if none both fits and helps.
fn Basket.add_best(
  edit self,
  edit offers: Offers,
  stakes: Stakes,
  tariff: Tariff,
  except: Size?,
) -> Bool {
  claim has_same_terms(@order, old @order)

  loop {
    for part in offers.take_stale(@order.lines.size) {
      if part != except and @offer_to_add(part, stakes, tariff) is some(offer) { offers.put(offer) }
    }

    // Other purchases mostly make an offer worse, so only the best one needs to be valued again.
    part = offers.next_part() else return false
    offer = @offer_to_add(part, stakes, tariff) else continue
    leads = offers.would_lead(offer)
    offers.put(offer)
    if leads {
      for inner in @parts_undervalued_by(part) { offers.doubt(inner, once_in: @slowness(inner)) }
      @add(part, offer.packs)
      return true
    }
  }
}

// Adds packs, best value first, until none both fits and helps.
pub fn Basket.fill(edit self, stakes: Stakes, tariff: Tariff, except: Size? = none) {
  claim has_same_terms(@order, old @order)

  var offers = Offers()
  while @add_best(edit offers, stakes, tariff, except) {}
}

// Adds the packs that do most for the missed goals, until they're met. Returns false if it can't.
// `own_stakes` are for :each_machine.
pub fn Basket.fill_to_goals(
  edit self,
  own_stakes: Stakes,
  tariff: Tariff,
  except: Size? = none,
) -> Bool {
  claim has_same_terms(@order, old @order)

  var offers = Offers(), stakes = own_stakes.times([])
  var weights = @forecast.machine_weights.map(_ => 0.0)
  while not @meets_goals() {
    tracker = @tracker else panic("only goals can be missed")
    wanted = tracker.priorities().map(priority => priority * goal_urgency)
    if wanted != weights {
      // The offers so far can be kept only if they've all got worse.
      for machine, weight in wanted {
        if weight > weights[machine] { offers = Offers() }
      }

      stakes = own_stakes.times(wanted)
      weights = wanted
    }

    if not @add_best(edit offers, stakes, tariff, except) { return false }
  }

  true
}

// Stakes can be blind to a part of the year that the goals turn out to need, so this goes on to
// buy for all of it.
pub fn Basket.reach_goals(edit self, own_stakes: Stakes, tariff: Tariff) -> Bool {
  claim has_same_terms(@order, old @order)

  @fill_to_goals(own_stakes, tariff)
    or @fill_to_goals(Stakes(@forecast, :each_machine, :always), tariff)
}

// Removes the packs that make no difference at these stakes.
pub fn Basket.remove_needless(edit self, stakes: Stakes) {
  claim has_same_terms(@order, old @order)

  for part in 0..@order.lines.size {
    loop {
      packs = min(@stride(part), @order.lines[part].optional_packs())
      if packs == 0 or -@gain_from(part, -packs, stakes) >= least_gain { break }
      if not @remove_spare(part, packs) { break }
    }
  }
}

type Resource = money | weight

// In cents or grams.
fn Resource.amount(self, load: Load) -> Int {
  match self {
    :money => load.price.units
    :weight => load.weight.units
  }
}

// Whether removing a large pack gets credit for freeing more than is needed. That's right if the
// rest will be spent well, which isn't known in advance.
pub type Surplus = useful | wasted

// An amount of a resource that the order has to get down to.
data Cut { resource: Resource, target: Load, surplus: Surplus }

fn Cut.excess(self, order: Order) -> Int {
  @resource.amount(order.total) - @resource.amount(@target)
}

// The offer's value is negative, so the best one loses least for what it frees.
fn Basket.offer_to_remove(edit self, part: Size, stakes: Stakes, cut: Cut) -> Offer? {
  per_pack = cut.resource.amount(@order.lines[part].supply.pack)
  optional = @order.lines[part].optional_packs()
  if per_pack == 0 or optional == 0 { return none }
  excess = cut.excess(@order)
  packs = min(min(@stride(part), optional), excess.ceil_div(per_pack))
  freed = if cut.surplus is :useful { packs * per_pack } else { min(packs * per_pack, excess) }
  Offer { part, packs, value: @gain_from(part, -packs, stakes) / F64(freed) }
}

// Removes packs, worst value first, until the cut is made or no more can go.
fn Basket.shrink(edit self, cut: Cut, except: Size? = none) {
  claim has_same_terms(@order, old @order)

  if cut.excess(@order) <= 0 { return }
  stakes = Stakes(@forecast, :whole_mine, :as_forecast)
  var offers = Offers()
  for part in 0..@order.lines.size {
    if part == except { continue }
    if @offer_to_remove(part, stakes, cut) is some(offer) { offers.put(offer) }
  }

  while cut.excess(@order) > 0 and offers.next_part() is some(part) {
    offer = @offer_to_remove(part, stakes, cut) else continue
    if offers.would_lead(offer) and not @remove_spare(part, offer.packs) { continue }
    offers.put(offer)
  }
}

// Removes packs that the goals don't need, to get within an allowance and then to save money.
pub fn Basket.trim(edit self, allowance: Weight) {
  claim has_same_terms(@order, old @order)

  target = Load { price: 0, weight: allowance }
  for resource in [Resource.weight, :money] { @shrink(Cut { resource, target, surplus: :useful }) }
}

// Removes packs until the order is within `target`. Returns false if too few can go.
fn Basket.shrink_to(edit self, target: Load, surplus: Surplus, except: Size? = none) -> Bool {
  claim has_same_terms(@order, old @order) and result == @order.total.is_within(target)

  for resource in Resource.all { @shrink(Cut { resource, target, surplus }, except) }
  @order.total.is_within(target)
}

// Removes other packs to add one of this part. Returns false if it still doesn't fit.
pub fn Basket.squeeze_in(edit self, part: Size, surplus: Surplus) -> Bool {
  claim has_same_terms(@order, old @order)

  line = copy @order.lines[part]
  pack = line.supply.pack
  if line.is_at_cap() or not pack.is_within(@order.limits) { return false }

  // The forecast gets the pack first, so that what it makes less useful is what goes.
  @forecast.set_stock(part, line.stock() + line.supply.pack_size)
  target = Load {
    price: @order.limits.price - pack.price,
    weight: @order.limits.weight - pack.weight,
  }

  _ = @shrink_to(target, surplus, except: part)
  @add(part, 1)
  @order.lines[part].packs > line.packs
}

// Removes packs to fit other limits, and then keeps to those. Returns false if the minimums and the
// goals can't spare enough.
pub fn Basket.cut_to(edit self, limits: Load, surplus: Surplus) -> Bool {
  claim has_same_parts(@order, old @order) and result == @order.total.is_within(limits)
  claim @order.limits == if result { limits } else { old @order.limits }

  if not @shrink_to(limits, surplus) { return false }
  @set_limits(limits)
  true
}

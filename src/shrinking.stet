// Removing packs from a basket, but never one that a minimum or a goal needs.
part of basket

// Removes these packs, or fewer if a goal needs the rest. Returns false if it needs them all.
fn Basket.remove_spare(edit self, part: Size, packs: Packs) -> Bool {
  claim has_same_terms(@order, old @order)

  var spare = packs
  if edit @tracker is some(tracker) {
    tracker.follow(@forecast.stock)
    line = @order.lines[part]
    while not tracker.try_stock(part, line.stock() - spare * line.supply.pack_size) {
      if spare <= 1 { return false }
      spare /= 2
    }
  }

  @remove(part, spare)
  true
}

// Removes the packs that make no difference at these stakes.
pub fn Basket.remove_needless(edit self, stakes: Stakes) {
  claim has_same_terms(@order, old @order)

  for part in 0..@order.lines.size {
    loop {
      packs = min(@stride(part), @order.lines[part].optional_packs())
      if packs == 0 or -@gain_from(part, -packs, stakes) >= least_gain { break }
      if not @remove_spare(part, packs) { break }
    }
  }
}

type Resource = money | weight

// In cents or grams.
fn Resource.amount(self, load: Load) -> Int {
  match self {
    :money => load.price.units
    :weight => load.weight.units
  }
}

// Whether removing a large pack gets credit for freeing more than is needed. That's right if the
// rest will be spent well, which isn't known in advance.
pub type Surplus = useful | wasted

// An amount of a resource that the order has to get down to.
data Cut { resource: Resource, target: Load, surplus: Surplus }

fn Cut.excess(self, order: Order) -> Int {
  @resource.amount(order.total) - @resource.amount(@target)
}

// The offer's value is negative, so the best one loses least for what it frees.
fn Basket.offer_to_remove(edit self, part: Size, stakes: Stakes, cut: Cut) -> Offer? {
  per_pack = cut.resource.amount(@order.lines[part].supply.pack)
  optional = @order.lines[part].optional_packs()
  if per_pack == 0 or optional == 0 { return none }
  excess = cut.excess(@order)
  packs = min(min(@stride(part), optional), excess.ceil_div(per_pack))
  freed = if cut.surplus is :useful { packs * per_pack } else { min(packs * per_pack, excess) }
  Offer { part, packs, value: @gain_from(part, -packs, stakes) / F64(freed) }
}

// Removes packs, worst value first, until the cut is made or no more can go.
fn Basket.shrink(edit self, cut: Cut, except: Size? = none) {
  claim has_same_terms(@order, old @order)

  if cut.excess(@order) <= 0 { return }
  stakes = Stakes(@forecast, :whole_mine, :as_forecast)
  var offers = Offers()
  for part in 0..@order.lines.size {
    if part == except { continue }
    if @offer_to_remove(part, stakes, cut) is some(offer) { offers.put(offer) }
  }

  while cut.excess(@order) > 0 and offers.next_part() is some(part) {
    offer = @offer_to_remove(part, stakes, cut) else continue
    if offers.would_lead(offer) and not @remove_spare(part, offer.packs) { continue }
    offers.put(offer)
  }
}

// Removes packs that the goals don't need, to get within an allowance and then to save money.
pub fn Basket.trim(edit self, allowance: Weight) {
  claim has_same_terms(@order, old @order)

  target = Load { price: 0, weight: allowance }
  for resource in [Resource.weight, :money] { @shrink(Cut { resource, target, surplus: :useful }) }
}

// Removes packs until the order is within `target`. Returns false if too few can go.
fn Basket.shrink_to(edit self, target: Load, surplus: Surplus, except: Size? = none) -> Bool {
  claim has_same_terms(@order, old @order) and result == @order.total.is_within(target)

  for resource in Resource.all { @shrink(Cut { resource, target, surplus }, except) }
  @order.total.is_within(target)
}

// Removes other packs to add one of this part. Returns false if it still doesn't fit.
pub fn Basket.squeeze_in(edit self, part: Size, surplus: Surplus) -> Bool {
  claim has_same_terms(@order, old @order)

  line = copy @order.lines[part]
  pack = line.supply.pack
  if line.is_at_cap() or not pack.is_within(@order.limits) { return false }

  // The forecast gets the pack first, so that what it makes less useful is what goes.
  @forecast.set_stock(part, line.stock() + line.supply.pack_size)
  target = Load {
    price: @order.limits.price - pack.price,
    weight: @order.limits.weight - pack.weight,
  }

  _ = @shrink_to(target, surplus, except: part)
  @add(part, 1)
  @order.lines[part].packs > line.packs
}

// Removes packs to fit other limits, and then keeps to those. Returns false if the minimums and the
// goals can't spare enough.
pub fn Basket.cut_to(edit self, limits: Load, surplus: Surplus) -> Bool {
  claim has_same_parts(@order, old @order) and result == @order.total.is_within(limits)
  claim @order.limits == if result { limits } else { old @order.limits }

  if not @shrink_to(limits, surplus) { return false }
  @set_limits(limits)
  true
}

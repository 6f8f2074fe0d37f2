// The order for the sealift. An Order can only be changed here, so whatever a search does with one,
// it stays within the limits and the caps, and keeps every essential minimum.

pub type Money = Decimal(2)
pub type Kilograms = Decimal(3)
pub type Price = Money where it >= 0, "can't be negative"
pub type Weight = Kilograms where it >= 0, "can't be negative"
pub type Pieces = Int where it >= 0, "can't be negative"
pub type PackSize = Int where it >= 1, "must be at least 1"
pub type Packs = Int where it >= 0, "can't be negative"

// What some cargo costs and weighs, or the most that it may.
pub data Load { price: Price, weight: Weight }

pub fn Load.is_within(self, limits: Load) -> Bool {
  @price <= limits.price and @weight <= limits.weight
}

// The most that can be counted.
pub const no_limits = Load {
  price: Money.units(Int.max_value()),
  weight: Kilograms.units(Int.max_value()),
}

// How a part is sold, and what the mine has and must have of it.
pub data Supply {
  pack: Load,
  pack_size: PackSize = 1,
  on_hand: Pieces = 0,
  minimum: Pieces = 0,  // This is 0 unless the part is essential.
  cap: Packs? = none,   // the most packs that the supplier can deliver
}

// The fewest packs that bring the stock up to the minimum.
pub fn Supply.essential_packs(self) -> Packs {
  claim @on_hand + result * @pack_size >= @minimum
  claim result == 0 or @on_hand + (result - 1) * @pack_size < @minimum

  if @on_hand >= @minimum { 0 } else { (@minimum - @on_hand - 1) / @pack_size + 1 }
}

pub data Line { supply: Supply, packs: Packs }

pub fn Line.pieces(self) -> Int { @packs * @supply.pack_size }

// What the mine has once the ship is unloaded.
pub fn Line.stock(self) -> Int {
  claim result == @supply.on_hand + @packs * @supply.pack_size

  @supply.on_hand + @pieces()
}

pub fn Line.load(self) -> Load {
  Load { price: @supply.pack.price * @packs, weight: @supply.pack.weight * @packs }
}

// The packs that could be left behind without breaking the minimum.
pub fn Line.optional_packs(self) -> Int { @packs - @supply.essential_packs() }

pub fn Line.is_at_cap(self) -> Bool { @supply.cap == @packs }
pub fn Line.is_over_cap(self) -> Bool { @supply.cap is some(cap) and @packs > cap }

spec fn cents(lines: [Line]) -> Int { lines.sum(line => line.packs * line.supply.pack.price.units) }

spec fn grams(lines: [Line]) -> Int {
  lines.sum(line => line.packs * line.supply.pack.weight.units)
}

// The pieces on hand and those that are bought.
pub spec fn landed(line: Line) -> Int { line.supply.on_hand + line.packs * line.supply.pack_size }

spec fn meets_minimum(line: Line) -> Bool { landed(line) >= line.supply.minimum }

spec fn can_deliver(supply: Supply, packs: Int) -> Bool {
  if supply.cap is some(cap) { packs <= cap }
}

// There's a line for every part, in the order of the parts, even if none of it is bought.
pub type Order {
  pub readonly lines: List<Line>,
  pub readonly total: Load,
  pub readonly limits: Load,
}
  claim cents(@lines) <= @limits.price.units and grams(@lines) <= @limits.weight.units
  claim @total.price.units == cents(@lines) and @total.weight.units == grams(@lines)
  claim every line in @lines { meets_minimum(line) }
  claim every line in @lines { can_deliver(line.supply, line.packs) }

// Whether two orders are for the same parts, whatever their quantities.
pub spec fn has_same_parts(a: Order, b: Order) -> Bool {
  a.lines.size == b.lines.size and every at, line in a.lines { line.supply == b.lines[at].supply }
}

// The same, and within the same limits.
pub spec fn has_same_terms(a: Order, b: Order) -> Bool {
  a.limits == b.limits and has_same_parts(a, b)
}

spec fn packs_lacking(supply: Supply) -> Int {
  max(supply.minimum - supply.on_hand, 0).ceil_div(supply.pack_size)
}

// Whether the limits and the caps cover what the essential parts lack, in whole packs.
pub spec fn minimums_fit(supplies: [Supply], limits: Load) -> Bool {
  supplies.sum(supply => packs_lacking(supply) * supply.pack.price.units) <= limits.price.units
    and supplies.sum(supply => packs_lacking(supply) * supply.pack.weight.units)
      <= limits.weight.units
    and every supply in supplies { can_deliver(supply, packs_lacking(supply)) }
}

// The harm in a refusal: the planners could have made an order by hand that keeps every rule.
pub proof fn minimums_fit_if_any_order_does(lines: [Line], limits: Load) {
  require every line in lines { meets_minimum(line) and can_deliver(line.supply, line.packs) }
  require cents(lines) <= limits.price.units and grams(lines) <= limits.weight.units
  claim minimums_fit(lines.map(line => line.supply), limits)
}

// The essential minimums don't fit the limits or the caps. `needed` is none if their total is too
// large to count.
pub data Refusal { lines: List<Line>, needed: Load? }

// Returns none if a total overflows.
fn total_of(lines: [Line]) -> Load? {
  claim match result {
    some(total) => total.price.units == cents(lines) and total.weight.units == grams(lines)
    none => cents(lines) > Int.max_value() or grams(lines) > Int.max_value()
  }

  var price = 0, weight = 0
  for line in lines {
    price = try price.checked_add(try line.packs.checked_mul(line.supply.pack.price.units))
    weight = try weight.checked_add(try line.packs.checked_mul(line.supply.pack.weight.units))
  }

  Load { price: Money.units(price), weight: Kilograms.units(weight) }
}

fn essential_lines(supplies: [Supply]) -> List<Line> {
  claim result.size == supplies.size
  claim every at, line in result { line.supply == supplies[at] and meets_minimum(line) }

  // One pack fewer of any part would leave it below its minimum.
  claim every line in result {
    line.packs == 0
      or line.supply.on_hand + (line.packs - 1) * line.supply.pack_size < line.supply.minimum
  }

  supplies.map(supply => Line { supply, packs: supply.essential_packs() })
}

// Every order starts here, with just what the essential parts lack.
pub fn Order.of_essentials(supplies: [Supply], limits: Load) -> Order {
  spec least = essential_lines(supplies)
  claim fails
    == (cents(least) > limits.price.units
      or grams(least) > limits.weight.units
      or any line in least { not can_deliver(line.supply, line.packs) })
  claim succeeds == minimums_fit(supplies, limits)
  claim if succeeds { result.limits == limits and result.lines == least }

  lines = essential_lines(supplies)
  needed = total_of(lines)
  if lines.any(line => line.is_over_cap()) { fail Refusal { lines, needed } }
  if needed is some(total) and total.is_within(limits) { return Order { lines, total, limits } }
  fail Refusal { lines, needed }
}

pub fn Order.stock(self) -> List<Int> {
  claim result == @lines.map(line => landed(line))

  @lines.map(line => line.stock())
}

pub fn Order.set_limits(edit self, limits: Load) {
  require @total.is_within(limits)
  claim @limits == limits and @lines == old @lines

  @limits = limits
}

// The money and the weight that are still free.
pub fn Order.room(self) -> Load {
  Load { price: @limits.price - @total.price, weight: @limits.weight - @total.weight }
}

// How many more packs of a part fit the limits and its cap, up to `wanted`.
pub fn Order.packs_that_fit(self, part: Size, wanted: Packs) -> Packs {
  require part < @lines.size
  claim result <= wanted and has_room(self, @lines[part], result)
  claim result == wanted or not has_room(self, @lines[part], result + 1)

  pack = @lines[part].supply.pack
  var packs = wanted
  if @lines[part].supply.cap is some(cap) { packs = min(packs, cap - @lines[part].packs) }
  if pack.price > 0 { packs = min(packs, @room().price.units / pack.price.units) }
  if pack.weight > 0 { packs = min(packs, @room().weight.units / pack.weight.units) }
  packs
}

spec fn has_room(order: Order, line: Line, packs: Int) -> Bool {
  pack = line.supply.pack
  order.total.price.units + packs * pack.price.units <= order.limits.price.units
    and order.total.weight.units + packs * pack.weight.units <= order.limits.weight.units
    and can_deliver(line.supply, line.packs + packs)
}

// Adds as many of the packs as fit.
pub fn Order.add(edit self, part: Size, wanted: Packs) {
  require part < @lines.size
  claim has_same_terms(self, old self)

  packs = @packs_that_fit(part, wanted)
  added = Line { supply: @lines[part].supply, packs }.load()
  @lines[part].packs += packs
  @total = Load { price: @total.price + added.price, weight: @total.weight + added.weight }
}

// Removes as many of the packs as the part's minimum allows.
pub fn Order.remove(edit self, part: Size, unwanted: Packs) {
  require part < @lines.size
  claim has_same_terms(self, old self)

  packs = min(unwanted, @lines[part].optional_packs())
  removed = Line { supply: @lines[part].supply, packs }.load()
  @lines[part].packs -= packs
  @total = Load { price: @total.price - removed.price, weight: @total.weight - removed.weight }
}

// The packs of an order that was made under other limits, if they fit within these.
pub fn Order.with_packs_of(self, other: Order) -> Order? {
  require other.lines.map(line => line.supply) == @lines.map(line => line.supply)
  claim (result is not none) == other.total.is_within(@limits)
  claim if result is some(order) { has_same_terms(order, self) and order.lines == other.lines }

  if other.total.is_within(@limits) { Order { ..other, limits: @limits } } else { none }
}

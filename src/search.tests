import random { Rng }
import ./cheapest
import ./drawn_mines { Shape, draw_mine, draw_limits, load_of }
import ./every_order { draw_goals, every_outcome, meets }
import ./forecast { Forecast, full_intervals }
import ./hand_order { best_by_hand, draw_hungry_mine, draw_short_caps, draw_short_limits }
import ./order { Kilograms, Money, Price, Weight }
import ./samples { example_mine, floors_header, mine_of, with_caps }

fn packs_for(mine: Mine, price: Price, weight: Weight) -> List<Int> {
  choose_order(mine, Load { price, weight }).lines.map(line => Int(line.packs))
}

test "the money goes to the part that fails more" {
  mine = mine_of(
    ["Truck,2,"],
    ["Lamp,1,100,1,,,,", "Belt,1,100,1,,,,"],
    ["Truck,Lamp,1,0.01", "Truck,Belt,1,1"],
  )

  expect packs_for(mine, 299.99, 1000) == [0, 2]
  expect packs_for(mine, 0, 1000) == [0, 0]
  expect packs_for(mine, 1000, 0) == [0, 0]
}

test "an essential part comes first, even if it never fails" {
  mine = mine_of(["Truck,2,"], ["Mask,5,100,1,2,8,,", "Belt,1,100,1,,,,"], ["Truck,Belt,1,1"])
  expect packs_for(mine, 300, 1000) == [2, 1]
  expect packs_for(mine, 199.99, 1000) fails order.Refusal { .. }
}

test "each piece at the mine is one less to buy" {
  bought = [0, 3, 50].map(on_hand => {
    mine = mine_of(["Truck,2,"], ["Belt,1,1,1,{on_hand},,,"], ["Truck,Belt,1,1"])
    packs_for(mine, 1000, 1000)[0]
  })

  expect bought[0] > 3 and bought[1] == bought[0] - 3 and bought[2] == 0
}

test "packs at the mine do what bought ones would, and the rest of the order is the same" {
  set_time_limit(120s)
  shape = each(Shape.all)
  var rng = random.new(u64(Int(shape)))
  for _ in 0..20 {
    mine = draw_mine(shape, rng.between(3, 7), edit rng)
    limits = draw_limits(mine, edit rng)

    // One mine has some more packs of each part. The other is made to buy them, and given the
    // means.
    extra = mine.parts.map(_ => rng.below(3))
    var stocked = copy mine, buying = copy mine
    for at, part in mine.parts {
      stocked.parts[at].supply.on_hand += extra[at] * part.supply.pack_size
      buying.parts[at].supply.minimum = max(part.supply.minimum, stocked.parts[at].supply.on_hand)
    }

    means = load_of(mine, extra)
    with_stock = packs_for(stocked, limits.price, limits.weight)
    expect packs_for(buying, limits.price + means.price, limits.weight + means.weight)
      == List.filled_by(extra.size, at => with_stock[at] + extra[at])
  }
}

test "nothing is spent on a part that the mine has plenty of, wherever it's fitted" {
  set_time_limit(120s)
  shape = each(Shape.all)
  var rng = random.new(u64(Int(shape)))
  mine = draw_mine(shape, 5, edit rng)
  for part in 0..mine.parts.size {
    var stocked = copy mine
    stocked.parts[part].supply.on_hand = 1000
    expect packs_for(stocked, 100_000, 100_000)[part] == 0

    // It would be bought otherwise, unless it's only a subpart, which spare assemblies can stand in
    // for.
    stocked.parts[part].supply.on_hand = 0
    is_in_a_machine =
      mine.machines.any(machine => machine.parts.any(fitting => fitting.part == part))
    expect packs_for(stocked, 100_000, 100_000)[part] > 0 or not is_in_a_machine
  }
}

test "cheap seals are bought for repairs that would wait on them, in place of a dear pump" {
  mine = mine_of(
    ["Truck,4,"],
    ["Pump,1,1000,1,1,,2,", "Seal,1,50,1,,,,"],
    ["Truck,Pump,1,0", "Pump,Seal,1,3"],
  )

  expect packs_for(mine, 1000, 1000) == [0, 20]
}

test "a part that's used by the million, or costs nothing, is bought until it's enough" {
  mine = mine_of(["Mill,1,"], ["Ball,1,{each(0, 1)},0,,,,"], ["Mill,Ball,1,1e6"])
  expect 1_003_000 < packs_for(mine, 2_000_000, 0)[0] < 1_006_000
}

test "cheap parts win when money is short, and light ones when weight is" {
  mine = mine_of(
    ["Truck,50,"],
    ["Heavy,1,1,10,,,,", "Dear,1,10,1,,,,"],
    ["Truck,Heavy,1,2", "Truck,Dear,1,2"],
  )

  expect packs_for(mine, 30, 300) == [30, 0]
  expect packs_for(mine, 300, 30) == [0, 30]
}

test "a machine that can't be kept running doesn't use up the budget" {
  // The crusher stops within days for want of a liner, however many filters it has.
  mine = mine_of(
    ["Crusher,1,", "Truck,1,"],
    ["Liner,1,5000,1,,,,", "Filter,1,10,1,,,,", "Belt,1,10,1,,,,"],
    ["Crusher,Liner,1,500", "Crusher,Filter,1,100", "Truck,Belt,1,3"],
  )

  expect packs_for(mine, 60, 1000) == [0, 0, 6]
}

test "a small bargain doesn't crowd out the one large spare that matters" {
  mine = mine_of(
    ["Mill,1,"],
    ["Gearbox,1,1000,1,,,,", "Lamp,1,1,1,,,,"],
    ["Mill,Gearbox,1,0.5", "Mill,Lamp,1,0.01"],
  )

  expect packs_for(mine, 1000, 1000) == [1, 0]
}

// Two kinds of machine and five parts, one of which is used at two levels.
fn random_mine(edit rng: Rng) -> Mine {
  var parts = List<Text>(), uses = List<Text>()
  for name in ["A", "B", "C", "D", "E"] {
    pack = "{rng.between(1, 2)},{rng.between(10, 60)},{rng.between(10, 60)}"
    repair = if name <= "B" { "{rng.between(1, 60)},{rng.below(40)}" } else { "," }
    parts.push("{name},{pack},{rng.below(2)},{if rng.chance(0.1) { 1 } else { 0 }},{repair}")
  }

  for pair in ["Truck,A", "Mill,B", "A,C", "B,D", "Truck,D", "Mill,E"] {
    uses.push("{pair},1,{rng.float()}")
  }

  mine_of(
    ["Truck,{rng.between(1, 4)},", "Mill,1,{rng.between(1, 4)}"],
    parts.map(row => row[..]),
    uses.map(row => row[..]),
  )
}

// How much more availability the best order gives than the search's.
fn gap_to_best(mine: Mine, limits: Load) -> F64 {
  found = Forecast(mine, full_intervals, choose_order(mine, limits).stock()).availability()
  best = every_outcome(mine, limits).map(outcome => outcome.figures.mine).max()
  (best else panic("the order that was found is one")) - found
}

test "on small mines, the order is the best one or close to it" {
  set_time_limit(120s)
  var rng = random.new(1), gaps = List<F64>()
  for _ in 0..200 {
    mine = random_mine(edit rng)
    limits = Load { price: Money(rng.between(120, 250)), weight: Kilograms(rng.between(120, 250)) }
    gaps.push(gap_to_best(mine, limits))
  }

  expect gaps.all(gap => 0 <= gap < 0.01)
  expect gaps.count(gap => gap > 1e-6) <= 5
}

test "on small mines of every shape, the order is the best one or close to it" {
  set_time_limit(120s)
  shape = each(Shape.all)
  var rng = random.new(u64(Int(shape))), gaps = List<F64>()
  for _ in 0..100 {
    mine = draw_mine(shape, rng.between(3, 6), edit rng)
    gaps.push(gap_to_best(mine, draw_limits(mine, edit rng)))
  }

  expect gaps.all(gap => 0 <= gap < 0.005)
  expect gaps.count(gap => gap > 1e-6) <= 2
}

test "money that's left over isn't spent on a machine that has stopped for good" {
  mine = mine_of(
    ["Crusher,1,"],
    ["Liner,1,5000,1,,,,", "Filter,1,10,1,,,,"],
    ["Crusher,Liner,1,500", "Crusher,Filter,1,100"],
  )

  // Twenty filters last for months, and the first liner fails within days.
  expect packs_for(mine, 4000, 1000)[1] < 20
}

test "a supply that can't last the year is still stretched as far as the money goes" {
  // Each ball keeps the mill going for five minutes, and a second lamp does far less for its price.
  mine = mine_of(
    ["Mill,1,"],
    ["Ball,1,1,0,,,,", "Lamp,1,4000,0,1,,,"],
    ["Mill,Ball,1,100000", "Mill,Lamp,1,0.1"],
  )

  budget = each(30_000, 45_000, 60_000)
  expect packs_for(mine, Money(budget), 0) == [budget, 0]
}

test "many small packs make way for a gearbox, when the engine has to stay too" {
  mine = example_mine()
  packs = packs_for(mine, 390_000, 20_000)
  for name in ["Mill gearbox", "Diesel engine"] {
    expect mine.parts.find_where(part => part.name == name) is some(part) and packs[part] == 1
  }
}

test "a subpart gets another look once its assembly is stocked" {
  set_time_limit(120s)
  mine = mine_of(
    ["Mill,3,"],
    ["Pump,1,5,0,,,5,", "Seal,1,0.01,0,,,,"],
    ["Mill,Pump,1,1", "Pump,Seal,1,1e7"],
  )

  // That covers the pumps in repair and a year's seals, but not pumps to stand in for seals.
  chosen = packs_for(mine, 2_500_000, 0)
  expect Forecast(mine, full_intervals, chosen).availability() > 0.999
}

test "two supplies that can't last the year are bought to run out together" {
  mine = mine_of(
    ["Mill,1,"],
    ["Ball,1,1,0,,,,", "Bit,1,50,0,,,,"],
    ["Mill,Ball,1,500000", "Mill,Bit,1,10000"],
  )

  // A year of both costs a million.
  (budget, share_of_year) = each((300_000, 0.3), (550_000, 0.55))
  chosen = packs_for(mine, Money(budget), 0)
  expect Forecast(mine, full_intervals, chosen).availability() > share_of_year - 0.015
}

test "on mines that can't afford a year's supplies, the order is about as good as a planner's" {
  set_time_limit(120s)
  shape = each(Shape.all)
  var rng = random.new(u64(Int(shape)))
  for _ in 0..8 {
    mine = draw_hungry_mine(shape, edit rng)
    limits = draw_short_limits(mine, edit rng)
    found = Forecast(mine, full_intervals, choose_order(mine, limits).stock()).availability()
    expect found > best_by_hand(mine, limits) - 0.02
  }
}

fn above_floors(mine: Mine, floors: Goals, limits: Load) -> Order? {
  essentials = Order.of_essentials(mine.parts.map(part => part.supply), limits)
  lifted = cheapest.without_limits(mine, floors, essentials)
  least = try cheapest.within_limits(mine, floors, essentials, lifted, known: none)
  choose_above_floors(mine, floors, least, choose_order(mine, limits))
}

test "a floor gives up its cheapest packs when their weight is worth more to the mine" {
  mine = mine_of(
    ["Truck,1,10,", "Fan,1,,42"],
    ["Tire,1,10,10,,,,", "Belt,1,100,1,,,,", "Hose,1,60,20,,,,"],
    ["Truck,Tire,1,5", "Fan,Belt,1,2", "Fan,Hose,1,0.5"],
    floors_header,
  )

  order = try above_floors(mine, Goals(mine, none), Load { price: 150, weight: 31 })
  expect order.lines.map(line => Int(line.packs)) == [3, 1, 0]
}

test "on small mines whose best order misses a floor, the order is the best one that meets it" {
  set_time_limit(120s)
  shape = each(Shape.flat, :tree, :diamond, :tangle)  // The others have one part at the top.
  var rng = random.new(u64(Int(shape))), tried = 0
  while tried < 10 {
    mine = draw_mine(shape, rng.between(3, 6), edit rng)
    if mine.machines.count(machine => not machine.parts.is_empty()) < 2 { continue }
    limits = draw_limits(mine, edit rng)
    outcomes = every_outcome(mine, limits)
    floors = draw_goals(outcomes[rng.below(outcomes.size)].figures, :floors, edit rng)
    if meets((try outcomes.max_by(other => other.figures.mine)).figures, floors) { continue }

    tried += 1
    found =
      Forecast(mine, full_intervals, (try above_floors(mine, floors, limits)).stock()).figures()
    expect meets(found, floors)
    expect outcomes.all(
      other => other.figures.mine < found.mine + 1e-6 or not meets(other.figures, floors)
    )
  }
}

test "money isn't spent on a machine for the days after a cap has stopped it" {
  set_time_limit(120s)
  mine = mine_of(
    ["Crusher,1,", "Kiln,1,", "Mill,1,3"],
    [
      "Liner,1,34,0,,,,", "Brick,1,1,0,,,,", "Burner,1,27,0,,,,", "Ball,1,19,0,,,,",
      "Bit,1,17,0,,,,",
    ],
    [
      "Crusher,Liner,1,10000", "Kiln,Brick,1,10000", "Kiln,Burner,1,3000", "Mill,Ball,1,3000",
      "Mill,Bit,1,10000",
    ],
  )

  // The balls last three tenths of a year, for 68,100 with the bits. The rest runs the kiln for
  // 68%.
  chosen = packs_for(with_caps(mine, [("Ball", 900)]), 130_000, 0)
  expect Forecast(mine, full_intervals, chosen).availability() > 0.316 - 0.015
}

test "with caps that can't last the year either, the order is about as good as a planner's" {
  set_time_limit(120s)
  shape = each(Shape.all)
  var rng = random.new(u64(Int(shape)))
  for _ in 0..4 {
    var mine = draw_hungry_mine(shape, edit rng)
    limits = draw_short_limits(mine, edit rng)
    draw_short_caps(edit mine, edit rng)
    found = Forecast(mine, full_intervals, choose_order(mine, limits).stock()).availability()
    expect found > best_by_hand(mine, limits) - 0.02
  }
}

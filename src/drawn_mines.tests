// Draws small mines of many shapes, and writes them out as the planners would.
import random { Rng }
import ./mine { Fitting, Machine, Mine, Part }
import ./order { Kilograms, Load, Money, Supply }
import ./samples { Files, caps_header, floors_header, machines_header, parts_header, uses_header }

// How the parts are fitted in each other. Those that are in no assembly are fitted in a machine.
pub type Shape =
  | flat     // no assemblies
  | chain    // each part is inside the one before
  | wide     // one assembly holds all the rest
  | tree     // each part is in one place, at any depth
  | diamond  // two assemblies share their subparts
  | tangle   // any part may be in several assemblies and machines at once

// The assemblies that hold a part, given that the parts are numbered from the top down.
fn assemblies_of(part: Size, shape: Shape, edit rng: Rng) -> List<Int> {
  if part == 0 { return [] }
  match shape {
    :flat => []
    :chain => [part - 1]
    :wide => [0]
    :tree => if rng.chance(0.25) { [] } else { [rng.below(part)] }
    :diamond => if part == 1 { [] } else { [0, 1] }
    :tangle => List.filled_by(part, above => Int(above)).filter(_ => rng.chance(0.4))
  }
}

fn draw_part(name: Str, is_assembly: Bool, edit rng: Rng) -> Part {
  supply = Supply {
    pack: Load {
      price: Money.units(rng.between(1000, 6000)),
      weight: Kilograms.units(rng.between(10_000, 60_000)),
    },
    pack_size: rng.between(1, 3),
    on_hand: if rng.chance(0.5) { rng.between(1, 3) } else { 0 },
    minimum: if rng.chance(0.2) { rng.between(1, 4) } else { 0 },
  }

  if not rng.chance(if is_assembly { 0.9 } else { 0.4 }) { return Part { name, supply } }
  scrapped_share = if rng.chance(0.3) { 0.0 } else { F64(rng.below(60)) / 100 }
  Part { name, supply, scrapped_share, repair_days: F64(rng.below(60)) }
}

fn draw_fitting(part: Size, edit rng: Rng) -> Fitting {
  quantity = if rng.chance(0.25) { 2 } else { 1 }
  Fitting { part, quantity, failures_per_year: F64(rng.between(1, 60)) / 100 }
}

// Up to three kinds of machine, M0 to M2, and parts that are called P0 and so on.
pub fn draw_mine(shape: Shape, part_count: Size, edit rng: Rng) -> Mine {
  var machines = List.filled_by(rng.between(1, 3), at => {
    Machine {
      name: "M{at}",
      count: rng.between(1, 4),
      importance: F64(rng.between(1, 4)),
      parts: [],
    }
  })

  // The files needn't list an assembly before its subparts.
  var top_down = List.filled_by(part_count, at => Size(at))
  rng.shuffle(edit top_down)

  var subparts = List.filled(part_count, List<Fitting>())
  for rank, part in top_down {
    assemblies = assemblies_of(rank, shape, edit rng)
    for above in assemblies { subparts[top_down[above]].push(draw_fitting(part, edit rng)) }

    owner = if assemblies.is_empty() { rng.below(machines.size) } else { -1 }
    is_shared = shape is :tangle or (assemblies.is_empty() and shape is not :tree)
    for at in 0..machines.size {
      if at == owner or (is_shared and rng.chance(0.3)) {
        machines[at].parts.push(draw_fitting(part, edit rng))
      }
    }
  }

  parts = List.filled_by(part_count, at => {
    Part { ..draw_part("P{at}", not subparts[at].is_empty(), edit rng), subparts: subparts[at] }
  })

  Mine { machines, parts, bottom_up: top_down.reversed() }
}

// From `low` up to `high`, with each order of magnitude as likely as the next.
fn draw_spread(low: F64, high: F64, edit rng: Rng) -> F64 { low * (high / low).pow(rng.float()) }

// Its packs differ widely in price and in weight, so the best value isn't always the best buy.
pub fn draw_uneven_mine(shape: Shape, part_count: Size, edit rng: Rng) -> Mine {
  var mine = draw_mine(shape, part_count, edit rng)
  for edit part in mine.parts {
    part.supply.pack = Load {
      price: Money(draw_spread(10, 2000, edit rng).to_int_clamped(10, 2000)),
      weight: Kilograms(draw_spread(15, 200, edit rng).to_int_clamped(15, 200)),
    }
  }

  for edit machine in mine.machines {
    machine.count = rng.between(1, 10)
    for edit fitting in machine.parts { fitting.failures_per_year = draw_spread(0.05, 2, edit rng) }
  }

  mine
}

// The packs that a part lacks, found by counting up.
pub fn packs_needed(supply: Supply) -> Int {
  var packs = 0
  while supply.on_hand + packs * supply.pack_size < supply.minimum { packs += 1 }
  packs
}

// Caps each part with this chance, at up to three packs more than its minimum needs.
pub fn draw_caps(edit mine: Mine, chance: F64, edit rng: Rng) {
  for edit part in mine.parts {
    if rng.chance(chance) { part.supply.cap = packs_needed(part.supply) + rng.below(4) }
  }
}

pub fn load_of(mine: Mine, packs: [Int]) -> Load {
  var load = Load { price: 0, weight: 0 }
  for at, part in mine.parts {
    load.price += part.supply.pack.price * packs[at]
    load.weight += part.supply.pack.weight * packs[at]
  }

  load
}

pub fn essential_load(mine: Mine) -> Load {
  load_of(mine, mine.parts.map(part => packs_needed(part.supply)))
}

// Enough for the minimums and a few packs more.
pub fn draw_limits(mine: Mine, edit rng: Rng) -> Load {
  needed = essential_load(mine)
  Load {
    price: needed.price + Money.units(rng.between(4000, 20_000)),
    weight: needed.weight + Kilograms.units(rng.between(40_000, 200_000)),
  }
}

fn blank_if_zero(pieces: Int) -> Text {
  if pieces == 0 { "" } else { "{pieces}" }
}

fn use_rows(parent: Str, fittings: [Fitting], mine: Mine) -> Text {
  fittings
    .map(fitting => {
      "{parent},{mine.parts[fitting.part].name},{fitting.quantity},{fitting.failures_per_year}\n"
    })
    .join("")
}

pub fn files_of(mine: Mine) -> Files {
  has_floors = mine.machines.any(machine => machine.floor is not none)
  header = if has_floors { floors_header } else { machines_header }
  var files = Files { machines: header, parts: parts_header, uses: uses_header }
  has_caps = mine.parts.any(part => part.supply.cap is not none)
  if has_caps { files.parts = caps_header }
  for machine in mine.machines {
    floor = if machine.floor is some(goal) { ",{goal}" } else if has_floors { "," } else { "" }
    files.machines.add("{machine.name},{machine.count},{machine.importance}{floor}\n")
    files.uses.add(use_rows(machine.name, machine.parts, mine))
  }

  for part in mine.parts {
    Supply { pack, pack_size, on_hand, minimum, cap } = part.supply
    percent = (part.scrapped_share * 100).round()
    repair = if percent == 100 { "," } else { "{part.repair_days},{percent}" }
    stock = "{blank_if_zero(on_hand)},{blank_if_zero(minimum)}"
    most = if cap is some(packs) { ",{packs}" } else if has_caps { "," } else { "" }
    files.parts.add("{part.name},{pack_size},{pack.price},{pack.weight},{stock},{repair}{most}\n")
    files.uses.add(use_rows(part.name, part.subparts, mine))
  }

  files
}

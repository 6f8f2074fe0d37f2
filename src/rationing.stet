// When the limits can't supply every machine for the whole year, some have to stop early. This
// guesses which, and when, from the parts' average use alone.
import graph
import ./basket { Basket }
import ./demand { days_in_year }

// Shares of the money and the weight that the order has free.
data Cost { price: F64 = 0, weight: F64 = 0 }

fn Cost.add(edit self, other: Cost, times: F64 = 1) {
  @price += other.price * times
  @weight += other.weight * times
}

fn Cost.larger_share(self) -> F64 { max(@price, @weight) }

// A part's use by the whole mine, and the stock that's planned so far, both in packs.
data Ration { daily_use: F64, stock: F64, pack: Cost }

fn Ration.lack_by(self, day: F64) -> F64 { max(0, @daily_use * day - @stock) }

fn rations_of(basket: Basket) -> List<Ration> {
  room = basket.order.room()
  List.filled_by(basket.order.lines.size, part => {
    line = basket.order.lines[part]
    need = basket.forecast.demand.parts[part]
    last = need.scrapped.size - 1
    pack_size = F64(line.supply.pack_size)
    Ration {
      daily_use: (need.scrapped[last] + need.in_repair[last]) / F64(days_in_year) / pack_size,
      stock: F64(line.stock()) / pack_size,
      pack: Cost {
        price: F64(line.supply.pack.price) / F64(max(room.price, 0.01)),
        weight: F64(line.supply.pack.weight) / F64(max(room.weight, 0.001)),
      },
    }
  })
}

fn cost_to_last(rations: [Ration], parts: [Size], day: F64) -> Cost {
  var cost = Cost {}
  for part in parts {
    cost.add(rations[part].pack, times: rations[part].lack_by(day))
  }

  cost
}

// For each kind of machine, its parts and all that are inside them.
fn parts_by_machine(basket: Basket) -> List<List<Size>> {
  needs = basket.forecast.demand.parts
  var fitted = List.filled(basket.forecast.machine_weights.size, List<Size>())
  for part, need in needs {
    for user in need.machines { fitted[user.machine].push(part) }
  }

  fitted.map(parts => {
    graph.reachable(parts, part => needs[part].waits.map(wait => wait.subpart)).keys()
  })
}

// Keeping a kind of machine running for one more checkpoint, and the availability that it adds.
data Extension { machine: Size, gain: F64 }

pub type Rationing {
  // The best value first, up to the one that goes over a limit.
  extensions: List<Extension>,
  machine_count: Size,
  first_count: Int,  // how many of them go to the first runs
}

// Each kind of machine gets any `first_runs` checkpoints before the rest, whatever they cost.
pub fn Rationing.new(basket: Basket, first_runs: [Int] = []) -> Rationing {
  checkpoints = basket.forecast.demand.checkpoints
  weights = basket.forecast.machine_weights
  parts = parts_by_machine(basket)
  var rations = rations_of(basket), spent = Cost {}, extensions = List<Extension>()
  var runs = List.filled(weights.size, 0), running = List.filled_by(weights.size, at => Size(at))
  while spent.larger_share() <= 1 {
    position = running.find_min_by(machine => {
      if runs[machine] < (first_runs.get(machine) else 0) { return -1.0 }
      next = checkpoints[runs[machine]]
      cost_to_last(rations, parts[machine], next.day).larger_share() / weights[machine]
        / next.weight
    }) else break

    machine = running[position]
    next = checkpoints[runs[machine]]
    spent.add(cost_to_last(rations, parts[machine], next.day))
    for part in parts[machine] { rations[part].stock += rations[part].lack_by(next.day) }
    extensions.push(Extension { machine, gain: weights[machine] * next.weight })
    runs[machine] += 1
    if runs[machine] == checkpoints.size { _ = running.remove(position) }
  }

  Rationing { extensions, machine_count: weights.size, first_count: first_runs.sum() }
}

// About the most availability that the limits could buy, if parts failed like clockwork.
pub fn Rationing.reach(self) -> F64 { @extensions.sum(extension => extension.gain) }

// For how many checkpoints each kind of machine should run, to reach this availability cheaply.
pub fn Rationing.runs_for(self, aim: F64) -> List<Int> {
  var runs = List.filled(@machine_count, 0), reached = 0.0
  for at, extension in @extensions {
    if reached >= aim and at >= @first_count { break }
    runs[extension.machine] += 1
    reached += extension.gain
  }

  runs
}

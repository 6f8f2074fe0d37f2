// When the limits can't supply every machine for the whole year, some have to stop early. This
// guesses which, and when, from the parts' average use and from what the caps allow.
import graph
import math
import ./basket { Basket }
import ./demand { days_in_year }
import ./forecast { Forecast }
import ./order { Supply }

// With this loss, a machine has one chance in twenty of running.
const stopped_loss = 3.0

// The availability that's lost at times when machines are all but sure to be down. Stakes that take
// them to run :as_forecast are blind to it.
pub fn stopped_share(forecast: Forecast) -> F64 {
  stopped = forecast.machine_losses().map(losses => {
    forecast.yearly_average(at => if losses[at] > stopped_loss { 1 } else { 0 })
  })

  math.dot(forecast.machine_weights, stopped)
}

// A share of the year that's too small for rationing to look for.
pub const ration_tolerance = 0.01

// Shares of the money and the weight that the order has free.
data Cost { price: F64 = 0, weight: F64 = 0 }

fn Cost.add(edit self, other: Cost, times: F64 = 1) {
  @price += other.price * times
  @weight += other.weight * times
}

fn Cost.larger_share(self) -> F64 { max(@price, @weight) }

// No part can run short with this many pieces.
const plenty = 1_000_000_000_000_000

fn stock_at_cap(supply: Supply) -> Int {
  cap = supply.cap else return plenty
  Int(min(i128(supply.on_hand) + i128(cap) * i128(supply.pack_size), plenty))
}

// The forecast if the suppliers delivered all that they can. Only the caps cause its shortages.
fn forecast_at_caps(basket: Basket) -> Forecast {
  var forecast = copy basket.forecast
  forecast.restock(basket.order.lines.map(line => stock_at_cap(line.supply)))
  forecast
}

// What the whole mine wants of a part by each checkpoint, and the stock that's planned so far, both
// in packs.
data Ration { wanted: List<F64>, stock: F64, pack: Cost }

fn Ration.lack_by(self, checkpoint: Int) -> F64 { max(0, @wanted[checkpoint] - @stock) }

fn rations_of(basket: Basket, at_caps: Forecast) -> List<Ration> {
  room = basket.order.room()
  checkpoints = basket.forecast.demand.checkpoints
  List.filled_by(basket.order.lines.size, part => {
    line = basket.order.lines[part]
    need = basket.forecast.demand.parts[part]
    last = need.scrapped.size - 1
    pack_size = F64(line.supply.pack_size)
    daily_use = (need.scrapped[last] + need.in_repair[last]) / F64(days_in_year) / pack_size
    Ration {
      wanted: List.filled_by(checkpoints.size, at => {
        // Spare assemblies have to stand in for those that wait on a capped subpart.
        waiting = need.waits.sum(
          wait => wait.shares[at] * at_caps.outlooks[wait.subpart].shortages[at].mean
        )
        min(
          daily_use * checkpoints[at].day + waiting / pack_size,
          F64(at_caps.stock[part]) / pack_size,
        )
      }),
      stock: F64(line.stock()) / pack_size,
      pack: Cost {
        price: F64(line.supply.pack.price) / F64(max(room.price, 0.01)),
        weight: F64(line.supply.pack.weight) / F64(max(room.weight, 0.001)),
      },
    }
  })
}

fn cost_to_last(rations: [Ration], parts: [Size], checkpoint: Int) -> Cost {
  var cost = Cost {}
  for part in parts {
    cost.add(rations[part].pack, times: rations[part].lack_by(checkpoint))
  }

  cost
}

// For each kind of machine, its parts and all that are inside them.
fn parts_by_machine(basket: Basket) -> List<List<Size>> {
  needs = basket.forecast.demand.parts
  var fitted = List.filled(basket.forecast.machine_weights.size, List<Size>())
  for part, need in needs {
    for user in need.machines { fitted[user.machine].push(part) }
  }

  fitted.map(parts => {
    graph.reachable(parts, part => needs[part].waits.map(wait => wait.subpart)).keys()
  })
}

// Keeping a kind of machine running for one more checkpoint, and the availability that it adds.
data Extension { machine: Size, gain: F64 }

pub type Rationing {
  // The best value first, up to the one that goes over a limit.
  extensions: List<Extension>,
  machine_count: Size,
  first_count: Int,  // how many of them go to the first runs
}

// Each kind of machine gets any `first_runs` checkpoints before the rest, whatever they cost.
pub fn Rationing.new(basket: Basket, first_runs: [Int] = []) -> Rationing {
  checkpoints = basket.forecast.demand.checkpoints
  weights = basket.forecast.machine_weights
  parts = parts_by_machine(basket)
  at_caps = forecast_at_caps(basket)

  // However well a machine is supplied, it runs only as much as the caps let it.
  chances = at_caps.machine_losses().map(losses => losses.map(loss => (-loss).exp()))
  var rations = rations_of(basket, at_caps), spent = Cost {}, extensions = List<Extension>()
  var runs = List.filled(weights.size, 0), running = List.filled_by(weights.size, at => Size(at))
  while spent.larger_share() <= 1 {
    position = running.find_min_by(machine => {
      if runs[machine] < (first_runs.get(machine) else 0) { return -1.0 }
      next = runs[machine]
      if chances[machine][next] == 0 { return F64.infinity() }
      cost_to_last(rations, parts[machine], next).larger_share() / weights[machine]
        / checkpoints[next].weight / chances[machine][next]
    }) else break

    machine = running[position]
    next = runs[machine]
    spent.add(cost_to_last(rations, parts[machine], next))
    for part in parts[machine] { rations[part].stock += rations[part].lack_by(next) }
    gain = weights[machine] * checkpoints[next].weight * chances[machine][next]
    extensions.push(Extension { machine, gain })
    runs[machine] += 1
    if runs[machine] == checkpoints.size { _ = running.remove(position) }
  }

  Rationing { extensions, machine_count: weights.size, first_count: first_runs.sum() }
}

// About the most availability that the limits could buy, if parts failed like clockwork.
pub fn Rationing.reach(self) -> F64 { @extensions.sum(extension => extension.gain) }

// For how many checkpoints each kind of machine should run, to reach this availability cheaply.
pub fn Rationing.runs_for(self, aim: F64) -> List<Int> {
  var runs = List.filled(@machine_count, 0), reached = 0.0
  for at, extension in @extensions {
    if reached >= aim and at >= @first_count { break }
    runs[extension.machine] += 1
    reached += extension.gain
  }

  runs
}

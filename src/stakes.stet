// How a search values a change of stock. A spare is worth little to a machine that's down for other
// reasons, and those depend on the rest of the order, which isn't chosen yet. So stakes are a
// guess, made by two choices: whose availability counts, and when the machines are taken to be
// running.
import ./forecast { Forecast }

pub type Scope =
  | whole_mine    // Machines count by their number and their importance.
  | each_machine  // Each kind counts in full, since even an unimportant one may have a floor.

pub type Running =
  | always
  | as_forecast
  // As forecast, but a machine also counts if it was running at the checkpoint before. That gives a
  // worth to packs that put off a stoppage by less than the gap between two checkpoints.
  | a_little_longer
  // Each kind of machine for at least this many checkpoints, and then as forecast.
  | at_least(runs: List<Int>)

// For each kind of machine at each checkpoint, the availability that a unit less of loss would add.
pub data Stakes { by_machine: List<List<F64>> }

pub fn Stakes.new(forecast: Forecast, scope: Scope, running: Running) -> Stakes {
  if running is :always { return stakes_by(forecast, scope, (_, _) => 1) }
  losses = forecast.machine_losses()
  stakes_by(forecast, scope, (machine, at) => match running {
    :a_little_longer => (-min(losses[machine][at], losses[machine][max(at - 1, 0)])).exp()
    :at_least(runs) if at < runs[machine] => 1
    else => (-losses[machine][at]).exp()
  })
}

fn stakes_by(forecast: Forecast, scope: Scope, chance_running: fn(Size, Size) -> F64) -> Stakes {
  checkpoints = forecast.demand.checkpoints
  by_machine = List.filled_by(forecast.machine_weights.size, machine => {
    weight = match scope {
      :whole_mine => forecast.machine_weights[machine]
      :each_machine => 1.0
    }

    List.filled_by(
      checkpoints.size,
      at => weight * checkpoints[at].weight * chance_running(machine, at),
    )
  })

  Stakes { by_machine }
}

// There's a weight for each kind of machine.
pub fn Stakes.times(self, weights: [F64]) -> Stakes {
  by_machine = List.filled_by(weights.size, machine => {
    @by_machine[machine].map(stake => stake * weights[machine])
  })

  Stakes { by_machine }
}

// The availability that this stock of a part would add. It leaves the forecast as it was.
pub fn Stakes.gain_from(self, edit forecast: Forecast, part: Size, stock: Int) -> F64 {
  claim forecast.stock == old forecast.stock

  stock_before = forecast.stock[part]
  before = forecast.set_stock(part, stock)
  var gain = 0.0
  for position, changed in forecast.affected[part] {
    for index, user in forecast.demand.parts[changed].machines {
      losses_before = before[position].losses[index]
      losses = forecast.outlooks[changed].losses[index]
      for at, stake in @by_machine[user.machine] {
        gain += stake * (losses_before[at] - losses[at])
      }
    }
  }

  forecast.put_back(part, stock_before, before)
  gain
}

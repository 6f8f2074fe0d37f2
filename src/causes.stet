// Traces the downtime in a forecast to the parts that cause it. A machine's downtime is shared
// among its parts by their losses. A part's share is then divided by where its missing pieces are,
// and the share of those that wait for a subpart passes down to that subpart.
import ./forecast { Forecast }
import ./mine { Mine }

pub table Reason | label: Str {
  scrapped       | "used up"
  in_repair      | "in repair"
}

pub type HeldUp = machine(Size) | repair_of(Size)

pub data Cause {
  part: Size,
  reason: Reason,
  held_up: HeldUp,  // what loses the most by waiting for the part
  lost: F64,        // availability. All the causes together make up what's missing from 1.
}

// The availability that's lost through one part, at each checkpoint and by what waits for it.
data Blame { by_checkpoint: List<F64>, by_held_up: Map<HeldUp, F64> = Map() }

fn Blame.add(edit self, checkpoint: Size, held_up: HeldUp, lost: F64) {
  @by_checkpoint[checkpoint] += lost
  @by_held_up.get_or_insert(held_up, 0) += lost
}

fn blame_from_machines(forecast: Forecast) -> List<Blame> {
  checkpoints = forecast.demand.checkpoints
  totals = forecast.machine_losses()
  nothing = Blame { by_checkpoint: List.filled(checkpoints.size, 0.0) }
  var blames = List.filled(forecast.demand.parts.size, nothing)
  for part, need in forecast.demand.parts {
    for index, user in need.machines {
      for at, loss in forecast.outlooks[part].losses[index] {
        if loss == 0 { continue }
        total = totals[user.machine][at]
        downtime =
          forecast.machine_weights[user.machine] * checkpoints[at].weight * -(-total).expm1()
        blames[part].add(at, :machine(user.machine), downtime * loss / total)
      }
    }
  }

  blames
}

// Returns every cause, the worst first.
pub fn of(mine: Mine, forecast: Forecast) -> List<Cause> {
  var blames = blame_from_machines(forecast), causes = List<Cause>()
  for part in reverse mine.bottom_up {
    blame = copy blames[part]
    worst = blame.by_held_up.entry_list().max_by(entry => entry.value) else continue
    need = forecast.demand.parts[part]
    var scrapped = 0.0, in_repair = 0.0
    for at, lost in blame.by_checkpoint {
      if lost == 0 { continue }
      per_piece = lost / forecast.outlooks[part].pipelines[at].mean
      scrapped += per_piece * need.scrapped[at]
      in_repair += per_piece * need.in_repair[at]
      for wait in need.waits {
        waiting = wait.shares[at] * forecast.outlooks[wait.subpart].shortages[at].mean
        blames[wait.subpart].add(at, :repair_of(part), per_piece * waiting)
      }
    }

    causes.push(Cause { part, reason: :scrapped, held_up: worst.key, lost: scrapped })
    causes.push(Cause { part, reason: :in_repair, held_up: worst.key, lost: in_repair })
  }

  causes.filter(cause => cause.lost > 0).sorted_by(cause => (-cause.lost, cause.part))
}

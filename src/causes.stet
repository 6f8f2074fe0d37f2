// Traces the downtime in a forecast to the parts that cause it. A machine's downtime belongs to the
// part that stopped it. A part's share is then divided by where its missing pieces are, and the
// share of those that wait for a subpart passes down to that subpart.
import ./forecast { Forecast }
import ./mine { Mine }
import ./stoppages

pub table Reason | label: Str {
  scrapped       | "used up"
  in_repair      | "in repair"
}

pub type HeldUp = machine(Size) | repair_of(Size)

pub data Cause {
  part: Size,
  reason: Reason,
  held_up: HeldUp,  // what loses the most by waiting for the part
  lost: F64,        // availability. All the causes together make up what's missing from 1.
}

// The availability that's lost through one part, at each checkpoint and by what waits for it.
data Blame { by_checkpoint: List<F64>, by_held_up: Map<HeldUp, F64> = Map() }

fn Blame.add(edit self, checkpoint: Size, held_up: HeldUp, lost: F64) {
  @by_checkpoint[checkpoint] += lost
  @by_held_up.get_or_insert(held_up, 0) += lost
}

fn blame_from_machines(mine: Mine, forecast: Forecast) -> List<Blame> {
  checkpoints = forecast.demand.checkpoints
  nothing = Blame { by_checkpoint: List.filled(checkpoints.size, 0.0) }
  var blames = List.filled(forecast.demand.parts.size, nothing)
  for machine, weight in forecast.machine_weights {
    for at, chances in stoppages.chances_standing(mine, forecast, machine) {
      stake = weight * checkpoints[at].weight
      for index, fitting in mine.machines[machine].parts {
        lost = stake * chances[index]
        if lost > 0 { blames[fitting.part].add(at, :machine(machine), lost) }
      }
    }
  }

  blames
}

// For each of an assembly's subparts, how many repairs are waiting for it, and the blame for that.
data Backlog { waiting: List<F64>, blame: List<F64> }

// Moves on to the next checkpoint, with this blame for each waiting repair. A subpart that runs
// short once the machines already stand adds many repairs but no downtime, so only the rise in the
// blame goes to the subparts whose queues have grown.
fn Backlog.advance(edit self, take waiting: List<F64>, per_repair: F64) {
  total = per_repair * waiting.sum()
  before = @blame.sum()
  grown = List.filled_by(waiting.size, at => max(0, waiting[at] - @waiting[at]))
  shares = if grown.sum() > 0 { grown } else { waiting }
  all_shares = shares.sum()
  for at, edit blame in @blame {
    if total > before {
      blame += (total - before) * (shares[at] / all_shares)
    } else if total < before {
      blame *= total / before
    }
  }

  @waiting = waiting
}

// Otherwise the last digits of a sum would decide a tie.
fn without_noise(lost: F64) -> F64 { (lost * 1e11).round() / 1e11 }

// Returns every cause, the worst first.
pub fn of(mine: Mine, forecast: Forecast) -> List<Cause> {
  var blames = blame_from_machines(mine, forecast), causes = List<Cause>()
  for part in reverse mine.bottom_up {
    blame = copy blames[part]
    worst = blame.by_held_up.entry_list().max_by(entry => entry.value) else continue
    need = forecast.demand.parts[part]
    var scrapped = 0.0, in_repair = 0.0
    var backlog = Backlog { waiting: need.waits.map(_ => 0.0), blame: need.waits.map(_ => 0.0) }
    for at, lost in blame.by_checkpoint {
      if lost == 0 { continue }
      per_piece = lost / forecast.outlooks[part].pipelines[at].mean
      scrapped += per_piece * need.scrapped[at]
      in_repair += per_piece * need.in_repair[at]
      waiting =
        need.waits.map(wait => wait.shares[at] * forecast.outlooks[wait.subpart].shortages[at].mean)
      weight = forecast.demand.checkpoints[at].weight
      backlog.advance(waiting, per_piece / weight)
      for index, wait in need.waits {
        blames[wait.subpart].add(at, :repair_of(part), weight * backlog.blame[index])
      }
    }

    causes.push(Cause { part, reason: :scrapped, held_up: worst.key, lost: scrapped })
    causes.push(Cause { part, reason: :in_repair, held_up: worst.key, lost: in_repair })
  }

  for edit cause in causes { cause.lost = without_noise(cause.lost) }
  causes.filter(cause => cause.lost > 0).sorted_by(cause => (-cause.lost, cause.part))
}

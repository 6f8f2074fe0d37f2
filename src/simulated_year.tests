// Plays out a year failure by failure, to check the forecast. It shares none of its formulas.
import random { Rng }
import ./mine { Fitting, Mine }

// A failed piece, which needs one from the shelf.
data Call {
  day: F64,
  unit: Size,  // which machine it came from, counting every one at the mine
  causes: List<Size>,  // the subpart at fault, and those that it's inside, from the smallest
  repair_of: (Size, Size)? = none,  // the assembly and call whose repair is waiting for it
  back_on: F64? = none,  // when the failed piece is usable again
}

// Fails every piece in a fitting and below it. `outer` is the parts that it's inside.
fn add_failures(
  mine: Mine,
  fitting: Fitting,
  pieces: Int,
  outer: [Size],
  unit: Size,
  edit calls: List<List<Call>>,
  edit rng: Rng,
) {
  path: List<Size> = [fitting.part] + outer
  daily_rate = F64(pieces * fitting.quantity) * fitting.failures_per_year / 365
  var day = 0.0
  while daily_rate > 0 {
    day -= (1 - rng.float()).ln() / daily_rate
    if day >= 365 { break }
    calls[path[path.size - 1]].push(Call { day, unit, causes: path[..path.size - 1] })
  }

  for inner in mine.parts[fitting.part].subparts {
    add_failures(mine, inner, pieces * fitting.quantity, path, unit, edit calls, edit rng)
  }
}

// Scraps or repairs each failed piece, which calls for subparts.
fn start_repairs(mine: Mine, edit calls: List<List<Call>>, edit rng: Rng) {
  for part in reverse mine.bottom_up {
    calls[part].sort_by(call => call.day)
    for at in 0..calls[part].size {
      if rng.chance(mine.parts[part].scrapped_share) { continue }
      call = copy calls[part][at]
      day = call.day + mine.parts[part].repair_days
      if call.causes.last() is some(subpart) {
        causes = copy call.causes[..call.causes.size - 1]
        calls[subpart].push(Call { day, unit: call.unit, causes, repair_of: (part, at) })
      } else {
        calls[part][at].back_on = day
      }
    }
  }
}

// Days for which a machine waits for a part.
data Span { part: Size, from: F64, to: F64 }

data Waits {
  spans: List<List<Span>>,  // for each machine, by part and then by day
  days: List<F64>,  // that all the calls for each part wait, whether of machines or of repairs
}

// Serves the calls in turn.
fn serve(mine: Mine, stock: [Int], units: Size, take calls: List<List<Call>>) -> Waits {
  var waits = Waits { spans: List.filled(units, List<Span>()), days: mine.parts.map(_ => 0.0) }

  for part in mine.bottom_up {
    own = copy calls[part]
    shelved =
      List.filled(stock[part], 0.0) + own.filter_map(call => call.back_on).sorted_by(day => day)
    for at, call in own {
      served = max(call.day, shelved.get(at) else F64.infinity())
      waits.days[part] += min(served, 365) - min(call.day, 365)
      if call.repair_of is some((assembly, index)) {
        calls[assembly][index].back_on = served
      } else {
        waits.spans[call.unit].push(Span { part, from: call.day, to: min(served, 365) })
      }
    }
  }

  waits
}

// A machine's days of downtime, by part. They belong to the part that stopped it, for as long as
// that part is missing, and then to the one that has been missing longest.
fn days_lost(spans: [Span], part_count: Size) -> List<F64> {
  var unbroken = List<Span>()
  for span in spans {
    if edit unbroken.last() is some(last) and last.part == span.part and last.to >= span.from {
      last.to = max(last.to, span.to)
    } else {
      unbroken.push(span)
    }
  }

  var days = List.filled(part_count, 0.0), reached = 0.0
  for span in unbroken.sorted_by(span => span.from) {
    days[span.part] += max(0, span.to - max(span.from, reached))
    reached = max(reached, span.to)
  }

  days
}

// Averages over many years.
pub data Simulated {
  availabilities: List<F64>,  // of each kind of machine
  shortages: List<F64>,       // of each part, on an average day
  // For each kind of machine, the share of the year that it loses to each part that's fitted in it.
  lost: List<List<F64>>,
}

pub fn simulate_years(mine: Mine, stock: [Int], years: Int) -> Simulated {
  var rng = random.new(1), lost = List.filled(mine.machines.size, mine.parts.map(_ => 0.0))
  var shortages = List.filled(mine.parts.size, 0.0)
  var kinds = List<Size>()
  for kind, machine in mine.machines { kinds.grow_by(machine.count, kind) }
  for _ in 0..years {
    var calls = List.filled(mine.parts.size, List<Call>())
    for unit, kind in kinds {
      for fitting in mine.machines[kind].parts {
        add_failures(mine, fitting, 1, [], unit, edit calls, edit rng)
      }
    }

    start_repairs(mine, edit calls, edit rng)
    waits = serve(mine, stock, kinds.size, calls)
    for part, days in waits.days { shortages[part] += days / F64(365 * years) }
    for unit, spans in waits.spans {
      count = mine.machines[kinds[unit]].count
      for part, days in days_lost(spans, mine.parts.size) {
        lost[kinds[unit]][part] += days / F64(365 * years * count)
      }
    }
  }

  Simulated { availabilities: lost.map(shares => 1 - shares.sum()), shortages, lost }
}

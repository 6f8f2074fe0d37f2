// How many of each part are out of use at each point of the year, before any wait for subparts.
// None of this depends on the stock, so it's worked out once.
//
// A failed piece is either scrapped, and gone until the next sealift, or repaired. If a subpart
// was at fault, the repair ends by taking a new one from the shelf, and the old one is then
// scrapped or repaired in its turn.
import math { pi }
import ./mine { Fitting, Mine, Part }

pub const days_in_year = 365

// Beyond this, floats are too coarse for the odds of a shortage.
const max_failures_per_year = 1e9

// Only this module can make one, so the search can't give up by it.
pub type TooManyFailures { pub readonly part: Text }

// A day on which the mine is looked at, and the share of the year that it stands for.
pub data Checkpoint { day: F64, weight: F64 }

// Runs from the sealift to the end of the year. The checkpoints are closest at the two ends, where
// things change fastest: the workshop fills up at first, and shelves run empty at last.
pub fn checkpoints(intervals: Int) -> List<Checkpoint> {
  days = List.filled_by(intervals + 1, at => {
    F64(days_in_year) * (1 - (pi * F64(at) / F64(intervals)).cos()) / 2
  })

  List.filled_by(days.size, at => {
    span = days[min(at + 1, intervals)] - days[max(at - 1, 0)]
    Checkpoint { day: days[at], weight: span / 2 / F64(days_in_year) }
  })
}

// A running total since the sealift, with an entry for the end of each day.
type Running { totals: List<F64> }

fn Running.of(total_by: fn(F64) -> F64) -> Running {
  Running { totals: List.filled_by(days_in_year + 1, day => total_by(F64(day))) }
}

fn Running.by(self, day: F64) -> F64 {
  if day <= 0 { return 0 }
  whole = day.floor().to_int(0, days_in_year) else panic("the day is within the year")
  if whole == days_in_year { return @totals[whole] }
  @totals[whole] + (day - F64(whole)) * (@totals[whole + 1] - @totals[whole])
}

fn Running.during(self, days: F64, until: F64) -> F64 { @by(until) - @by(until - days) }

fn Running.add(edit self, other: Running) {
  for day, total in other.totals { @totals[day] += total }
}

// A kind of machine that needs a part, and its share of the calls for that part at each checkpoint.
// Calls are served in turn, so that's also its share of a shortage, unless the shortage goes back
// to before some of the callers began.
pub data User { machine: Size, shares: List<F64> }

// A subpart that an assembly's repairs can wait on, and the assembly's share of the calls for it.
pub data Wait { subpart: Size, shares: List<F64> }

pub data PartDemand {
  failures: F64 = 0,          // in the whole year
  scrapped: List<F64> = [],   // at each checkpoint
  in_repair: List<F64> = [],  // at each checkpoint
  machines: List<User> = [],
  waits: List<Wait> = [],
}

pub data Demand { checkpoints: List<Checkpoint>, parts: List<PartDemand> }

// For one installed piece of each part, the yearly failures that its subparts cause.
fn subpart_failure_rates(mine: Mine) -> List<F64> {
  var rates = List.filled(mine.parts.size, 0.0)
  for part in mine.bottom_up {
    for fitting in mine.parts[part].subparts {
      rates[part] += F64(fitting.quantity) * (fitting.failures_per_year + rates[fitting.part])
    }
  }

  rates
}

type Parent = machine(Size) | assembly(Size)

// One parent's calls for a part. `service` is the years that its pieces have run, counted once
// their failures would have reached the shelf.
type Source { parent: Parent, service: Running, calls: Running }

fn Source.new(
  parent: Parent,
  parent_service: Running,
  fitting: Fitting,
  subpart_rate: F64,
) -> Source {
  service = Running.of(day => parent_service.by(day) * F64(fitting.quantity))
  calls = Running.of(day => service.by(day) * (fitting.failures_per_year + subpart_rate))
  Source { parent, service, calls }
}

fn Source.shares(self, all_calls: Running, checkpoints: [Checkpoint]) -> List<F64> {
  checkpoints.map(checkpoint => {
    own = @calls.during(1, until: checkpoint.day)
    if own > 0 { own / max(own, all_calls.during(1, until: checkpoint.day)) } else { 0 }
  })
}

fn PartDemand.new(part: Part, calls: Running, checkpoints: [Checkpoint]) -> PartDemand {
  failures = calls.by(F64(days_in_year))
  if not failures <= max_failures_per_year { fail TooManyFailures { part: part.name } }
  PartDemand {
    failures,
    scrapped: checkpoints.map(checkpoint => part.scrapped_share * calls.by(checkpoint.day)),
    in_repair: checkpoints.map(checkpoint => {
      (1 - part.scrapped_share) * calls.during(part.repair_days, until: checkpoint.day)
    }),
  }
}

pub fn Demand.new(mine: Mine, take checkpoints: List<Checkpoint>) -> Demand {
  subpart_rates = subpart_failure_rates(mine)
  var sources = List.filled_by(mine.parts.size, _ => List<Source>())
  for index, machine in mine.machines {
    service = Running.of(day => F64(machine.count) * day / F64(days_in_year))
    for fitting in machine.parts {
      source = Source(:machine(index), service, fitting, subpart_rates[fitting.part])
      sources[fitting.part].push(source)
    }
  }

  // Assemblies go first, so each part has all its sources by its turn.
  var parts = List.filled(mine.parts.size, PartDemand {})
  for index in reverse mine.bottom_up {
    part = mine.parts[index]
    own_sources = replace(edit sources[index], [])
    var service = Running.of(_ => 0), calls = Running.of(_ => 0)
    for source in own_sources {
      service.add(source.service)
      calls.add(source.calls)
    }

    parts[index] = PartDemand(part, calls, checkpoints)
    for source in own_sources {
      shares = source.shares(calls, checkpoints)
      match source.parent {
        :machine(machine) => parts[index].machines.push(User { machine, shares })
        :assembly(assembly) => parts[assembly].waits.push(Wait { subpart: index, shares })
      }
    }

    repaired = Running.of(day => (1 - part.scrapped_share) * service.by(day - part.repair_days))
    for fitting in part.subparts {
      source = Source(:assembly(index), repaired, fitting, subpart_rates[fitting.part])
      sources[fitting.part].push(source)
    }
  }

  Demand { checkpoints, parts }
}

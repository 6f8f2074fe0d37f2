// The forecast's method, written out the slow way, one day at a time. It shares no code with the
// real one, and has no logarithms, running totals or saved outlooks.
import ./mine { Fitting, Mine }

type Caller = machine(Size) | repair_of(Size)

// The calls for a part along one path down from a machine. They come at a steady rate, once the
// first repairs of the assemblies on that path have run their time.
data Stream { caller: Caller, part: Size, per_day: F64, first_day: F64 }

// The yearly failures of one fitted piece, from its own faults and from those of all that's in it.
fn failure_rate(mine: Mine, fitting: Fitting) -> F64 {
  inside = mine.parts[fitting.part].subparts
  fitting.failures_per_year + inside.sum(inner => F64(inner.quantity) * failure_rate(mine, inner))
}

fn streams_from(
  mine: Mine,
  caller: Caller,
  fitting: Fitting,
  parents: F64,
  first_day: F64,
) -> List<Stream> {
  pieces = parents * F64(fitting.quantity)
  per_day = pieces * failure_rate(mine, fitting) / 365
  part = mine.parts[fitting.part]
  repaired = pieces * (1 - part.scrapped_share)
  below = part.subparts.flat_map(inner => {
    streams_from(mine, :repair_of(fitting.part), inner, repaired, first_day + part.repair_days)
  })

  below + [Stream { caller, part: fitting.part, per_day, first_day }]
}

fn calls(streams: [Stream], from: F64, to: F64) -> F64 {
  streams.sum(stream => stream.per_day * max(0, to - max(from, stream.first_day)))
}

// The chances of 0, 1, 2 and so on: Poisson, or a negative binomial if the variance is higher.
fn chances_of(mean: F64, variance: F64) -> List<F64> {
  is_poisson = variance <= mean * 1.000001
  p = mean / variance
  r = mean * mean / (variance - mean)
  var chances: List<F64> = [if is_poisson { (-mean).exp() } else { p.pow(r) }]
  for k in 1..250 {
    step = if is_poisson { mean } else { (F64(k) - 1 + r) * (1 - p) }
    chances.push(chances[k - 1] * step / F64(k))
  }

  chances
}

pub type PlainForecast { mine: Mine, stock: List<Int>, streams: List<Stream> }

pub fn PlainForecast.new(take mine: Mine, take stock: List<Int>) -> PlainForecast {
  var streams = List<Stream>()
  for at, machine in mine.machines {
    for fitting in machine.parts {
      streams.append(streams_from(mine, :machine(at), fitting, F64(machine.count), 0))
    }
  }

  PlainForecast { mine, stock, streams }
}

fn PlainForecast.streams_of(self, part: Size) -> List<Stream> {
  @streams.filter(stream => stream.part == part)
}

pub fn PlainForecast.failures(self, part: Size) -> F64 { calls(@streams_of(part), 0, 365) }

// The caller's share of the past day's calls for a part.
fn PlainForecast.share(self, caller: Caller, part: Size, day: F64) -> F64 {
  all = @streams_of(part)
  own = calls(all.filter(stream => stream.caller == caller), day - 1, day)
  if own == 0 { 0 } else { own / calls(all, day - 1, day) }
}

// The average of `value` over every number of pieces that a part can be short by.
fn expected(chances: [F64], stock: Int, value: fn(F64) -> F64) -> F64 {
  var total = 0.0
  for out, chance in chances { total += chance * value(F64(max(out - stock, 0))) }
  total
}

// The chances of each number of pieces being scrapped, in repair or waiting for a subpart.
fn PlainForecast.out_of_use(self, at: Size, day: F64) -> List<F64> {
  part = @mine.parts[at]
  var mean = part.scrapped_share * calls(@streams_of(at), 0, day)
    + (1 - part.scrapped_share) * calls(@streams_of(at), day - part.repair_days, day)
  var variance = mean
  for inner in part.subparts {
    chances = @out_of_use(inner.part, day)
    share = @share(:repair_of(at), inner.part, day)

    // If it's short by n, the number of those that this assembly waits for is binomial.
    waiting = expected(chances, @stock[inner.part], n => n * share)
    squared = expected(chances, @stock[inner.part], n => n * share * (1 - share + n * share))
    mean += waiting
    variance += squared - waiting * waiting
  }

  chances_of(mean, variance)
}

pub fn PlainForecast.shortage(self, part: Size, day: F64) -> F64 {
  expected(@out_of_use(part, day), @stock[part], n => n)
}

// The chance that one machine of a kind isn't waiting for any part.
pub fn PlainForecast.chance_running(self, kind: Size, day: F64) -> F64 {
  machine = @mine.machines[kind]
  var running = 1.0
  for fitting in machine.parts {
    share = @share(:machine(kind), fitting.part, day) / F64(machine.count)
    running *= expected(
      @out_of_use(fitting.part, day),
      @stock[fitting.part],
      n => (1 - share).pow(n),
    )
  }

  running
}

// Works out which part a machine is standing for. That's the part that stopped it, for as long as
// it's missing, and then the one that has been missing longest.
//
// If nothing is repaired, a shortage never ends, and this follows from the forecast. Otherwise it's
// an approximation: a shortage is taken to end at the same rate, however long it has lasted.
import ./demand { days_in_year }
import ./forecast { Forecast }
import ./mine { Mine }
import ./pipeline { Cover, Moments }

// One part of one machine, at one moment. See Cover.loss.
data State { pipeline: Moments, stock: Int, share: F64 }

fn State.loss(self) -> F64 { Cover(@pipeline, @stock).loss(@share) }

fn State.halfway_to(self, later: State) -> State {
  pipeline = Moments {
    mean: (@pipeline.mean + later.pipeline.mean) / 2,
    variance: (@pipeline.variance + later.pipeline.variance) / 2,
  }

  State { pipeline, stock: @stock, share: (@share + later.share) / 2 }
}

// The rate at which the machine's wait ends, if so many pieces come back to the shelf in a day.
// They undo as much loss as that many failures would add.
fn State.ends_per_day(self, returns_per_day: F64) -> F64 {
  loss = if returns_per_day > 0 { @loss() } else { 0 }
  if loss == 0 { return 0 }
  pieces = 0.01 * min(@pipeline.mean, @pipeline.mean.sqrt())
  added = State { ..self, pipeline: @pipeline.plus(Moments.poisson(pieces)) }.loss() - loss
  returns_per_day * max(0, added) / pieces / loss.expm1()
}

// All the parts of one machine.
data Look { day: F64, states: List<State>, losses: List<F64> }

fn Look.new(day: F64, take states: List<State>) -> Look {
  Look { day, losses: states.map(state => state.loss()), states }
}

fn Look.at(checkpoint: Size, mine: Mine, forecast: Forecast, machine: Size) -> Look {
  states = mine.machines[machine].parts.map(fitting => {
    user = forecast.demand.parts[fitting.part].machines.first_where(user => user.machine == machine)
      else panic("a machine uses its parts")
    State {
      pipeline: forecast.outlooks[fitting.part].pipelines[checkpoint],
      stock: forecast.stock[fitting.part],
      share: user.shares[checkpoint] / F64(mine.machines[machine].count),
    }
  })

  Look(forecast.demand.checkpoints[checkpoint].day, states)
}

// For each look so far, the losses from the shortages that had begun by then and still go on.
type History { rows: List<List<F64>> = [] }

// If the loss rises by more than this between two looks, there's no telling which part came first.
const widest_rise = 0.25

// Beyond this loss, the machine is so seldom running that its stoppages wouldn't print.
const settled_loss = 12.0

// Even a part that fails a billion times a year doesn't fail this often.
const least_days_apart = 1e-8

// Goes on from the look `from`, which was the last, to the look `to`.
fn History.advance(edit self, from: Look, to: Look, ends_per_day: [F64]) {
  days = to.day - from.day
  before = from.losses.sum()
  if to.losses.sum() - before > widest_rise and before < settled_loss and days > least_days_apart {
    states = List.filled_by(to.states.size, at => from.states[at].halfway_to(to.states[at]))
    middle = Look(from.day + days / 2, states)
    @advance(from, middle, ends_per_day)
    @advance(middle, to, ends_per_day)
    return
  }

  for at, rate in ends_per_day {
    ended = -(-rate * days).expm1()
    for edit row in @rows {
      if ended > 0 { row[at] = -(ended + (1 - ended) * (-row[at]).exp()).ln() }
      row[at] = row[at].clamp(0, to.losses[at])
    }
  }

  @rows.push(copy to.losses)
}

// For each part, the chance that its shortage is the oldest that still goes on.
fn History.chances(self, part_count: Size) -> List<F64> {
  var chances = List.filled(part_count, 0.0), earlier = List.filled(part_count, 0.0)
  for row in @rows {
    rises = List.filled_by(part_count, at => row[at] - earlier[at])
    rise = rises.sum()
    if rise <= 0 { continue }
    stopped = (-earlier.sum()).exp() * -(-rise).expm1()
    for at, own in rises { chances[at] += stopped * own / rise }
    earlier = copy row
  }

  chances
}

// At each checkpoint, the chance that a machine of this kind is standing for each of its parts.
// Together they make up the chance that it isn't available.
pub fn chances_standing(mine: Mine, forecast: Forecast, machine: Size) -> List<List<F64>> {
  fittings = mine.machines[machine].parts
  var history = History {}, chances: List<List<F64>> = [fittings.map(_ => 0.0)]
  var last = Look.at(0, mine, forecast, machine)
  for checkpoint in 1..forecast.demand.checkpoints.size {
    look = Look.at(checkpoint, mine, forecast, machine)
    ends_per_day = List.filled_by(fittings.size, at => {
      part = fittings[at].part
      if mine.parts[part].scrapped_share == 1 { return 0.0 }
      growth =
        (look.states[at].pipeline.mean - last.states[at].pipeline.mean) / (look.day - last.day)
      look.states[at].ends_per_day(
        forecast.demand.parts[part].failures / F64(days_in_year) - growth
      )
    })

    history.advance(last, look, ends_per_day)
    chances.push(history.chances(fittings.size))
    last = look
  }

  chances
}

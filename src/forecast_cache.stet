// Forecasts the many similar orders that the seesaw looks at, far more quickly than one by one. A
// part's prospects depend only on its own stock and on that of the parts inside it, so each is
// worked out once and remembered.
import math
import ./effort
import ./forecast { Forecast, full_intervals }
import ./goal { Figures }
import ./mine { Mine }

// A part that's fitted in a machine.
data Fitted {
  part: Size,
  contents: List<Size>,  // the part itself and all that's inside it, from the bottom up
  // By the stock of the contents: for each of the part's machines at each checkpoint, the chance
  // that it isn't waiting for this part.
  chances: Map<List<Int>, List<List<F64>>> = Map(),
}

pub type ForecastCache {
  pub readonly work: Int = 0,  // so far, counted roughly in Covers
  forecast: Forecast,
  fitted: List<Fitted>,
}

pub fn ForecastCache.new(mine: Mine, stock: [Int]) -> ForecastCache {
  forecast = Forecast(mine, full_intervals, stock)
  var fitted = List.filled_by(mine.parts.size, part => Fitted { part, contents: [] })
  for inner in mine.bottom_up {
    for part in forecast.affected[inner] { fitted[part].contents.push(inner) }
  }

  fitted.retain(entry => not forecast.demand.parts[entry.part].machines.is_empty())
  ForecastCache { forecast, fitted }
}

// The last digits can differ from a fresh forecast's.
pub fn ForecastCache.figures(edit self, stock: [Int]) -> Figures {
  year = @forecast.demand.checkpoints.map(checkpoint => checkpoint.weight)
  var running = List.filled(@forecast.machine_weights.size, year)
  for edit entry in @fitted {
    users = @forecast.demand.parts[entry.part].machines
    chances = entry.chances.get_or_insert_by(entry.contents.map(part => stock[part]), () => {
      for part in entry.contents {
        if @forecast.stock[part] == stock[part] { continue }
        @forecast.set_stock(part, stock[part])
        @work += effort.to_try(@forecast, part) * (1 + users.size)
      }

      @forecast.outlooks[entry.part].losses.map(losses => losses.map(loss => (-loss).exp()))
    })

    for index, user in users {
      edit shares = running[user.machine]
      for at, chance in chances[index] { shares[at] *= chance }
    }

    @work += users.size
  }

  @work += running.size + stock.size / 8

  machines = running.map(shares => shares.sum())
  Figures { mine: math.dot(@forecast.machine_weights, machines), machines }
}

// Follows one basket as it changes, and says after every pack whether it meets the goals. It keeps
// a full forecast of its own, since that's what goals are judged by, and a large mine's search has
// a coarser one.
import math
import ./forecast { Forecast, Outlook, full_intervals }
import ./goal { Figures, Goals }
import ./mine { Mine }

pub type GoalTracker {
  pub readonly goals: Goals,
  // These are running totals, so their last digits can differ from a fresh forecast's.
  pub readonly figures: Figures,
  losses: List<List<F64>>,
  forecast: Forecast,
}

pub fn GoalTracker.new(mine: Mine, take goals: Goals, stock: [Int]) -> GoalTracker {
  forecast = Forecast(mine, full_intervals, stock)
  GoalTracker { goals, figures: forecast.figures(), losses: forecast.machine_losses(), forecast }
}

pub fn GoalTracker.is_met(self) -> Bool { @goals.are_met(@figures) }

// How much each kind of machine counts toward the goals that are still missed. Floors come first.
pub fn GoalTracker.priorities(self) -> List<F64> {
  if @goals.floors_are_met(@figures) { return @forecast.machine_weights }
  List.filled_by(@goals.floors.size, machine => {
    if goal.is_met(@goals.floors[machine], @figures.machines[machine]) { 0.0 } else { 1.0 }
  })
}

// Counts the change from a part's outlooks `before` to its present ones, `times` over.
fn GoalTracker.tally(edit self, part: Size, before: [Outlook], times: F64) {
  var touched = Set<Size>()
  for position, changed in @forecast.affected[part] {
    for index, user in @forecast.demand.parts[changed].machines {
      touched.add(user.machine)
      for at, loss in @forecast.outlooks[changed].losses[index] {
        @losses[user.machine][at] += times * (loss - before[position].losses[index][at])
      }
    }
  }

  for machine in touched {
    @figures.machines[machine] = @forecast.share_running(@losses[machine])
  }

  @figures.mine = math.dot(@forecast.machine_weights, @figures.machines)
}

// Brings the figures up to date with this stock.
pub fn GoalTracker.follow(edit self, stock: [Int]) {
  var changed = List<Size>()
  for part, pieces in stock {
    if pieces != @forecast.stock[part] { changed.push(part) }
  }

  // Each change works out the assemblies above its part again, so many are quicker all at once.
  if changed.size > 1 + stock.size / 4 {
    @forecast.restock(stock)
    @losses = @forecast.machine_losses()
    @figures = @forecast.figures()
    return
  }

  for part in changed {
    @tally(part, @forecast.set_stock(part, stock[part]), times: 1)
  }
}

// Changes a part's stock, unless a goal would then be missed. Returns whether it did.
pub fn GoalTracker.try_stock(edit self, part: Size, stock: Int) -> Bool {
  stock_before = @forecast.stock[part]
  before = @forecast.set_stock(part, stock)
  @tally(part, before, times: 1)
  if @is_met() { return true }
  @tally(part, before, times: -1)
  @forecast.put_back(part, stock_before, before)
  false
}

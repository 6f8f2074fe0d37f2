// The shortages and the availability that a given stock leads to. A machine is available unless
// it's waiting for a part.
import math
import ./demand { Demand }
import ./goal { Figures }
import ./mine { Machine, Mine }
import ./pipeline { Cover, Moments }

// With the year cut into this many intervals, none is longer than six days.
pub const full_intervals = 96

// One part's prospects, at each checkpoint.
pub data Outlook {
  // the pieces that are scrapped, in repair or waiting for a subpart
  pipelines: List<Moments> = [],
  shortages: List<Moments> = [],
  losses: List<List<F64>> = [],  // for each of the part's machines. See Cover.loss.
}

pub type Forecast {
  pub readonly demand: Demand,
  pub readonly outlooks: List<Outlook>,
  pub readonly machine_weights: List<F64>,
  pub readonly stock: List<Int>,
  machine_counts: List<F64>,
  bottom_up: List<Size>,
  pub readonly affected: Frozen<List<List<Size>>>,
}

// Each kind of machine's share in the mine's availability.
fn machine_weights(machines: [Machine]) -> List<F64> {
  // Only the ratios matter, and scaling first keeps the total finite.
  greatest = machines.max_by(machine => machine.importance) else panic("a mine has a machine")
  weights = machines.map(machine => F64(machine.count) * (machine.importance / greatest.importance))
  total = weights.sum()
  weights.map(weight => weight / total)
}

// For each part, the parts whose outlook depends on its stock: itself, and then the assemblies
// above it, from the bottom up.
fn affected_parts(mine: Mine) -> List<List<Size>> {
  var above = List.filled(mine.parts.size, Set<Size>())
  for assembly in reverse mine.bottom_up {
    above[assembly].add(assembly)
    chain = copy above[assembly]
    for fitting in mine.parts[assembly].subparts { above[fitting.part].add_all(chain) }
  }

  var rank = List.filled(mine.parts.size, 0)
  for at, part in mine.bottom_up { rank[part] = at }
  above.map(parts => parts.keys().sorted_by(part => rank[part]))
}

pub fn Forecast.new(mine: Mine, intervals: Int, take stock: List<Int>) -> Forecast {
  claim if succeeds { result.stock == old stock }

  var forecast = Forecast {
    demand: Demand(mine, demand.checkpoints(intervals)),
    outlooks: List.filled(mine.parts.size, Outlook {}),
    machine_weights: machine_weights(mine.machines),
    machine_counts: mine.machines.map(machine => F64(machine.count)),
    bottom_up: mine.bottom_up,
    affected: Frozen.of(affected_parts(mine)),
    stock: [],
  }

  forecast.restock(stock)
  forecast
}

pub fn Forecast.restock(edit self, take stock: List<Int>) {
  require stock.size == @outlooks.size
  claim @stock == old stock

  @stock = stock
  for at in 0..@bottom_up.size {
    part = @bottom_up[at]
    @outlooks[part] = @outlook_of(part)
  }
}

fn Forecast.pipelines_of(self, part: Size) -> List<Moments> {
  need = @demand.parts[part]
  var counts = List.filled_by(
    need.scrapped.size,
    at => Moments.poisson(need.scrapped[at] + need.in_repair[at]),
  )
  for wait in need.waits {
    for at, shortage in @outlooks[wait.subpart].shortages {
      counts[at] = counts[at].plus(shortage.thinned(wait.shares[at]))
    }
  }

  counts
}

// The outlooks of the part's subparts have to be up to date.
fn Forecast.outlook_of(self, part: Size) -> Outlook {
  pipelines = @pipelines_of(part)
  covers = pipelines.map(count => Cover(count, @stock[part]))
  Outlook {
    pipelines,
    shortages: covers.map(cover => cover.shortage()),
    losses: @demand.parts[part].machines.map(user => {
      count = @machine_counts[user.machine]
      List.filled_by(covers.size, at => covers[at].loss(user.shares[at] / count))
    }),
  }
}

// The same, if only the stock of the assembly's subparts has changed. That mostly leaves its
// pipeline as it was until late in the year, when they may run out.
fn Forecast.revised_outlook_of(self, assembly: Size) -> Outlook {
  var outlook = copy @outlooks[assembly]
  for at, count in @pipelines_of(assembly) {
    if count == outlook.pipelines[at] { continue }
    cover = Cover(count, @stock[assembly])
    outlook.pipelines[at] = count
    outlook.shortages[at] = cover.shortage()
    for index, user in @demand.parts[assembly].machines {
      outlook.losses[index][at] = cover.loss(user.shares[at] / @machine_counts[user.machine])
    }
  }

  outlook
}

// The total loss of each kind of machine, at each checkpoint.
pub fn Forecast.machine_losses(self) -> List<List<F64>> {
  var totals = List.filled(@machine_counts.size, List.filled(@demand.checkpoints.size, 0.0))
  for part, need in @demand.parts {
    for index, user in need.machines {
      for at, loss in @outlooks[part].losses[index] { totals[user.machine][at] += loss }
    }
  }

  totals
}

// The average over the year of something that has a value at each checkpoint.
pub fn Forecast.yearly_average(self, value_at: fn(Size) -> F64) -> F64 {
  var total = 0.0
  for at, checkpoint in @demand.checkpoints { total += checkpoint.weight * value_at(at) }
  total
}

// The share of the year that a machine with these losses is available.
pub fn Forecast.share_running(self, losses: [F64]) -> F64 {
  @yearly_average(at => (-losses[at]).exp())
}

// The share of the year that each kind of machine is available.
pub fn Forecast.machine_availabilities(self) -> List<F64> {
  @machine_losses().map(losses => @share_running(losses))
}

pub fn Forecast.figures(self) -> Figures {
  machines = @machine_availabilities()
  Figures { mine: math.dot(@machine_weights, machines), machines }
}

pub fn Forecast.availability(self) -> F64 { @figures().mine }

// How many pieces of a part are wanted and missing, on an average day.
pub fn Forecast.average_shortage(self, part: Size) -> F64 {
  @yearly_average(at => @outlooks[part].shortages[at].mean)
}

// Changes one part's stock, and returns the outlooks that this replaced.
pub fn Forecast.set_stock(edit self, part: Size, stock: Int) -> ignorable List<Outlook> {
  claim @stock == (old @stock).with_item_at(part, stock)

  @stock[part] = stock
  var replaced = List<Outlook>()
  affected = copy @affected
  for changed in affected[part] {
    outlook = if changed == part { @outlook_of(part) } else { @revised_outlook_of(changed) }
    replaced.push(replace(edit @outlooks[changed], outlook))
  }

  replaced
}

// Undoes a set_stock, given the stock before it and the outlooks that it returned.
pub fn Forecast.put_back(edit self, part: Size, stock: Int, take outlooks: List<Outlook>) {
  claim @stock == (old @stock).with_item_at(part, stock)

  @stock[part] = stock
  affected = copy @affected
  for position, changed in affected[part] { swap(edit @outlooks[changed], edit outlooks[position]) }
}

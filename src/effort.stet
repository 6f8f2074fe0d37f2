// Measures of a search's work, so that a large mine doesn't take hours. Work is counted in Covers,
// each of which is the odds of one part at one checkpoint.
import ./forecast { Forecast, full_intervals }
import ./mine { Mine }

// The search can't see what happens between two checkpoints, so it wants as many as the report has.
// But it makes many forecasts, and a large mine has to do with fewer.
pub fn intervals_for(mine: Mine) -> Int {
  // There are odds to work out for each part, and for each kind of machine that's fitted with it.
  size = max(mine.parts.size, mine.machines.sum(machine => machine.parts.size))
  (48_000 / max(size, 1)).clamp(12, full_intervals)
}

// Adding in this many subparts' shortages takes about as long as the odds of one.
const waits_per_cover = 50

// Roughly the work of changing a part's stock.
pub fn to_try(forecast: Forecast, part: Size) -> Int {
  needs = forecast.demand.parts
  covers = forecast.affected[part].sum(changed => 1 + needs[changed].waits.size / waits_per_cover)
  covers * forecast.demand.checkpoints.size
}

pub fn to_try_all(forecast: Forecast) -> Int {
  List.filled_by(forecast.stock.size, part => to_try(forecast, part)).sum()
}

// The odds of a shortage of one part at one moment.
//
// A part's *pipeline* is the number of pieces that have failed and aren't back on the shelf. Any of
// it beyond the stock is a shortage. It's Poisson, unless waits for subparts widen it, and then a
// negative binomial with the same mean and variance stands in, as in Sherbrooke's VARI-METRIC.
//
// Chances are kept as logarithms. A part that's far short has odds below the smallest float, and
// the search still has to see that a pack improves them.

// A random count.
pub data Moments { mean: F64 = 0, variance: F64 = 0 }

pub fn Moments.poisson(mean: F64) -> Moments { Moments { mean, variance: mean } }

// The sum of two independent counts.
pub fn Moments.plus(self, other: Moments) -> Moments {
  Moments { mean: @mean + other.mean, variance: @variance + other.variance }
}

// The count that's left if each item is kept with the chance `share`.
pub fn Moments.thinned(self, share: F64) -> Moments {
  Moments { mean: share * @mean, variance: share * (1 - share) * @mean + share * share * @variance }
}

// A sum stops at the first term that's this small beside it.
const negligible = 1e-12

// Closer to Poisson than this, the negative binomial's formula loses more to rounding than it adds.
const least_spread = 1e-6

// P(k + 1) / P(k) is (base + spread * k) / (k + 1). A spread of 0 makes it Poisson.
pub type Pipeline { base: F64, spread: F64 }

pub fn Pipeline.new(count: Moments) -> Pipeline {
  if count.variance * (1 - least_spread) <= count.mean {
    return Pipeline { base: count.mean, spread: 0 }
  }

  spread = 1 - count.mean / count.variance
  Pipeline { base: count.mean * (1 - spread), spread }
}

fn Pipeline.mean(self) -> F64 { @base / (1 - @spread) }

fn Pipeline.ratio_after(self, count: F64) -> F64 { (@base + @spread * count) / (count + 1) }

// Most stocks are small, and working these out took over a third of the search's time.
const ln_factorials: List<F64> = List.filled_by(1024, count => F64(count + 1).ln_gamma())

fn ln_factorial(count: F64) -> F64 {
  if count.to_int(0, ln_factorials.size - 1) is some(small) { return ln_factorials[small] }
  (count + 1).ln_gamma()
}

// ln P(pipeline = count)
fn Pipeline.ln_chance_of(self, count: F64) -> F64 {
  if @spread == 0 { return count * @base.ln() - @base - ln_factorial(count) }
  shape = @base / @spread
  ln_ways = (count + shape).ln_gamma() - shape.ln_gamma() - ln_factorial(count)
  ln_ways + shape * (-@spread).log1p() + count * @spread.ln()
}

// The counts on one side of the stock: their total chance, and the sums of each chance times the
// distance from the stock, and times its square. All three are in units of exp(ln_unit).
data Tail { is_above: Bool, ln_unit: F64, chance: F64 = 0, distance: F64 = 0, squared: F64 = 0 }

fn Tail.add(edit self, chance: F64, distance: F64) {
  @chance += chance
  @distance += chance * distance
  @squared += chance * distance * distance
}

// Sums the side that's away from the mean, since its terms soon die out. The stock itself belongs
// to the lower side.
fn Pipeline.far_tail(self, stock: F64) -> Tail {
  is_above = stock >= @mean()
  var distance = if is_above { 1.0 } else { 0.0 }, term = 1.0
  var tail = Tail { is_above, ln_unit: @ln_chance_of(stock + distance) }
  loop {
    tail.add(term, distance)

    // The sum of squares is the last to settle.
    if term * distance * distance < tail.squared * negligible { break }
    if is_above {
      term *= @ratio_after(stock + distance)
    } else {
      if distance == stock { break }
      term /= @ratio_after(stock - distance - 1)
    }

    distance += 1
  }

  tail
}

fn Tail.ln_own_chance(self) -> F64 { @ln_unit + @chance.ln() }
fn Tail.ln_other_chance(self) -> F64 { ln_complement(@ln_own_chance()) }

fn Tail.ln_chance_covered(self) -> F64 {
  if @is_above { @ln_other_chance() } else { @ln_own_chance() }
}

fn Tail.ln_chance_short(self) -> F64 {
  if @is_above { @ln_own_chance() } else { @ln_other_chance() }
}

// ln(1 - p), given ln(p). Each formula is accurate on its own side of a half.
fn ln_complement(ln_chance: F64) -> F64 {
  if ln_chance < -0.7 { (-ln_chance.exp()).log1p() } else { (-ln_chance.expm1()).ln() }
}

// ln(p + q), given ln(p) and ln(q).
fn ln_sum(a: F64, b: F64) -> F64 { max(a, b) + (-(a - b).abs()).exp().log1p() }

// Below this mean, a pipeline counts as empty, which keeps its logarithms finite.
const least_mean = 1e-30

// A pipeline, with the stock that stands against it.
pub type Cover { pipeline: Pipeline, stock: F64, tail: Tail? }

pub fn Cover.new(count: Moments, stock: Int) -> Cover {
  pipeline = Pipeline(count)
  tail = if count.mean < least_mean { none } else { some(pipeline.far_tail(F64(stock))) }
  Cover { pipeline, stock: F64(stock), tail }
}

// The number of pieces that are wanted and aren't there.
pub fn Cover.shortage(self) -> Moments {
  tail = @tail else return Moments {}
  unit = tail.ln_unit.exp()
  distance = tail.distance * unit
  squared = tail.squared * unit
  if tail.is_above {
    return Moments { mean: distance, variance: squared - distance * distance }
  }

  // The shortage is the pipeline, less the stock, plus what's left on the shelf.
  excess = @pipeline.mean() - @stock
  variance = @pipeline.mean() / (1 - @pipeline.spread)
  Moments {
    mean: excess + distance,
    variance: variance - squared - distance * (2 * excess + distance),
  }
}

// Returns -ln of the chance that one machine isn't waiting for this part, if each missing piece
// belongs to that machine with the chance `share`. These *losses* add up over a machine's parts.
pub fn Cover.loss(self, share: F64) -> F64 {
  tail = @tail else return 0
  if share == 0 { return 0 }
  if share >= 1 { return -tail.ln_chance_covered() }

  // The machine also runs if all the missing pieces are other machines'. That has the chance
  // sum of P(k) * miss^(k - stock) over k > stock, and P(k) * miss^k is itself a scaled pipeline.
  miss = 1 - share
  Pipeline { base, spread } = @pipeline
  tilted = Pipeline { base: base * miss, spread: spread * miss }
  ln_scale = if spread == 0 {
    -base * share
  } else {
    -base / spread * (spread * share / (1 - spread)).log1p()
  }

  ln_spared = ln_scale - @stock * (-share).log1p() + tilted.far_tail(@stock).ln_chance_short()

  // Rounding can put a chance of nearly 1 just above it.
  max(0, -ln_sum(tail.ln_chance_covered(), ln_spared))
}

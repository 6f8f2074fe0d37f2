test "matches a textbook table of Poisson backorders" {
  (stock, expected) = each((0, 1.0), (1, 0.3679), (2, 0.1036), (3, 0.0233), (4, 0.0043))
  expect (Cover(Moments.poisson(1), stock).shortage().mean - expected).abs() < 0.00005
}

// The chances of 0 to 2,999, by the textbook recurrences.
fn plain_chances(mean: F64, variance: F64) -> List<F64> {
  p = mean / variance
  r = mean * mean / (variance - mean)
  var chances: List<F64> = [if p == 1 { (-mean).exp() } else { p.pow(r) }]
  for k in 1..3000 {
    step = if p == 1 { mean / F64(k) } else { (F64(k) - 1 + r) * (1 - p) / F64(k) }
    chances.push(chances[k - 1] * step)
  }

  chances
}

fn is_close(a: F64, b: F64) -> Bool { (a - b).abs() <= 1e-8 * max(1, b.abs()) }

test "shortages and losses match plain sums" {
  mean = each(0.001, 0.7, 5.0, 40.5, 300.0)
  variance = mean * each(1.0, 1.01, 2.0, 25.0)
  chances = plain_chances(mean, variance)
  for stock in [0, 1, 2, 5, 40, 41, 300, 420] {
    cover = Cover(Moments { mean, variance }, stock)
    var first = 0.0, second = 0.0
    for k, chance in chances {
      first += chance * F64(max(k - stock, 0))
      second += chance * F64(max(k - stock, 0)).powi(2)
    }

    expect is_close(cover.shortage().mean, first)
    expect is_close(cover.shortage().variance, second - first * first)

    for share in [0.0, 0.001, 0.25, 0.999, 1.0] {
      var running = 0.0
      for k, chance in chances { running += chance * (1 - share).powi(max(k - stock, 0)) }
      expect is_close(cover.loss(share), -running.ln())
    }
  }
}

test "a part that's hopelessly short still shows what a piece is worth" {
  count = Moments.poisson(1e6)
  expect is_close(Cover(count, 0).loss(1), 1e6)
  expect is_close(Cover(count, 0).loss(0.1), 1e5)
  expect Cover(count, 1).loss(1) < Cover(count, 0).loss(1) - 13
}

test "a part that never fails is never short" {
  cover = Cover(Moments {}, each(0, 3))
  expect cover.shortage() == Moments {} and cover.loss(0.5) == 0
}

test "extreme pipelines give finite answers" {
  mean = each(1e-300, 1e-29, 1e-17, 1e-9, 1.0, 1e9)
  count = Moments { mean, variance: mean * each(1.0, 1.000002, 1000.0) }
  for stock in [0, 1, 1_000_000_000, Int.max_value()] {
    cover = Cover(count, stock)
    expect 0 <= cover.shortage().mean <= mean * 1.001 and cover.shortage().variance.is_finite()
    for share in [1e-18, 0.5, 1 - 1e-15, 1.0] { expect 0 <= cover.loss(share) <= mean * 1.001 }
  }
}

import random { Rng }
import ./samples { mine_of }
import ./search

fn pick(edit rng: Rng, choices: [Str]) -> Text { choices[rng.below(choices.size)] }

const most = "1000000000000000"

// Every cell is ordinary most of the time, and otherwise at an end of its range.
fn odd_mine(edit rng: Rng) -> Mine {
  var machines = List<Text>(), parts = List<Text>(), uses = List<Text>()
  for name in ["M", "N"] {
    count = pick(edit rng, ["1", "1", "2", "30"])
    machines.push("{name},{count},{pick(edit rng, ["", "3", "1e-300", "1e308"])}")
  }

  for name in ["A", "B", "C"] {
    cells: List<Text> = [
      name,
      pick(edit rng, ["1", "1", "1", "12", most]),
      pick(edit rng, ["0", "0.01", "7", "300", "92233720368547758.07"]),
      pick(edit rng, ["0", "0.001", "7", "300", "9223372036854775.807"]),
      pick(edit rng, ["", "", "1", "40", most]),
      pick(edit rng, ["", "", "", "", "", "", "", "", "2", most]),
      pick(edit rng, [",", "0,0", "1e-9,", "14,10", "364.5,", "1e300,100"]),
    ]

    parts.push(cells.join(","))
  }

  for pair in ["M,A", "N,A", "N,B", "N,C", "A,B", "A,C", "B,C"] {
    rate = pick(edit rng, ["0", "1e-300", "1e-12", "0.3", "2", "50"])
    if rng.chance(0.7) { uses.push("{pair},{pick(edit rng, ["1", "3"])},{rate}") }
  }

  mine_of(machines.map(row => row[..]), parts.map(row => row[..]), uses.map(row => row[..]))
}

test "any mine that can be read gets a report or a refusal" (seed: u64) {
  set_time_limit(120s)
  var rng = random.new(seed)
  mine = odd_mine(edit rng)
  amounts = [0, 1, 1_000_000, Int.max_value()]
  limits = Load {
    price: Money.units(amounts[rng.below(4)]),
    weight: Kilograms.units(amounts[rng.below(4)]),
  }

  text = of_order(mine, search.choose_order(mine, limits)) catch Refusal(refusal) {
    of_refusal(mine, limits, refusal)
  }

  expect not text.contains("NaN") and not text.contains("inf") and not text.contains("-")
}

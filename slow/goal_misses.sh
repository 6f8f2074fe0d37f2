#!/bin/sh
# Measures how often and how far the orders for goals miss the best, for README.md. It plans the
# mines of src/tight_goals.tests, but many more of them, and takes about five minutes on four cores.
set -eu

src=$(realpath "$(dirname "$0")/../src")
folder=$(mktemp -d)
trap 'rm -r "$folder"' EXIT
cd "$folder"

# A program can't import a file of tests, so these are copied as modules, without their tests.
mkdir src
cp "$src"/*.stet src
cp -R "$src/../example" "$src/../package.stet" .
for name in drawn_mines every_order samples tight_goals; do
  sed '/^test /,$d' "$src/$name.tests" > "src/$name.stet"
done

# The search wasn't tuned on the mines with these numbers.
sed -i 's/^import math$/&\nimport parallel/' src/tight_goals.stet
cat >> src/tight_goals.stet <<'END'
fn main() {
  trials: List<(Scale, Int)> = [(:small, 2000), (:larger, 200)]
  for (scale, count) in trials {
    for asked in Asked.all {
      found = parallel.filled_by(count, at => misses_of(scale, asked, 10_000 + at, 1))
      Console.print("{count} {scale} mines, {asked}: {found.filter(it => it != Misses {})}")
    }
  }
}
END
stet build src/tight_goals.stet -o measure
./measure

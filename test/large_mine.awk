# Writes the three files of a made-up mine, with 99 parts for each of its `kinds` of machine and
# 100 that they share.
function random() { seed = seed * 16807 % 2147483647; return seed / 2147483647 }
function between(low, high) { return low * exp(random() * log(high / low)) }
function part(name, size, price, repair) {
  printf "%s,%d,%.2f,%.3f,%d,%s,%s\n", name, size, price, price * between(0.001, 0.2),
    random() * 3, (random() < 0.02 ? 2 : ""), repair > "parts.csv"
}
function use(parent, name, rate) {
  printf "%s,%s,%d,%.4f\n", parent, name, 1 + random() * 3, rate > "uses.csv"
}
BEGIN {
  seed = 1
  print "machine,count,importance" > "machines.csv"
  print "part,pack_size,pack_price,pack_kg,on_hand,essential_minimum,repair_days,scrap_percent" > "parts.csv"
  print "parent,part,quantity,failures_per_year" > "uses.csv"
  for (c = 0; c < 100; c++) part("common" c, 10, between(20, 500), ",")
  for (m = 0; m < kinds; m++) {
    printf "machine%d,%d,\n", m, between(1, 20) > "machines.csv"
    for (f = 0; f < 9; f++) {
      part("filter" m "-" f, between(1, 24), between(20, 500), ",")
      use("machine" m, "filter" m "-" f, between(0.1, 20))
    }
    for (a = 0; a < 10; a++) {
      assembly = "assembly" m "-" a
      part(assembly, 1, between(2000, 80000), int(between(3, 30)) ",10")
      use("machine" m, assembly, between(0.01, 0.2))
      for (u = 0; u < 2; u++) {
        unit = assembly "-" u
        part(unit, 1, between(300, 5000), int(between(1, 14)) ",30")
        use(assembly, unit, between(0.01, 0.1))
        use(unit, "common" int(random() * 100), between(0.01, 0.1))
        for (s = 0; s < 3; s++) {
          part(unit "-" s, between(1, 6), between(10, 800), ",")
          use(unit, unit "-" s, between(0.002, 0.05))
        }
      }
    }
  }
}

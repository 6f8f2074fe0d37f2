# Writes the three files of a mine whose five trucks have one each of some `assemblies`. Each holds
# two kinds of seal, which fail `rate` times a year. The seals are its own unless they're `shared`.
BEGIN {
  print "machine,count,importance\nTruck,5," > "machines.csv"
  print "part,pack_size,pack_price,pack_kg,on_hand,essential_minimum,repair_days,scrap_percent" > "parts.csv"
  print "parent,part,quantity,failures_per_year" > "uses.csv"
  for (a = 0; a < assemblies; a++) {
    seal = shared ? "Seal" : "Seal" a "-"
    if (a == 0 || !shared) print seal "0,1,1,0.01,,,,\n" seal "1,1,2,0.01,,,," > "parts.csv"
    print "A" a ",1," 3000 - 9 * a ",1,,,5,5" > "parts.csv"
    print "Truck,A" a ",1,0.1\nA" a "," seal "0,4," rate "\nA" a "," seal "1,2," rate > "uses.csv"
  }
}

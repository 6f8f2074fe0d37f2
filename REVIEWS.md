# Reviews

## 2027-01-09, of 57933f4

### What was tried
- Files: a BOM, CRLF, Latin-1, quotes, ragged rows, the same rows twice, empty and cut files, a linked
  folder and a full disk. Odd caps, prices, limits and targets, free packs, and 800 million failures a year.
- About 8,000 drawn mines of 2 to 30 parts, many with nested and shared parts, stock, minimums and caps.
  Runs of each mine were compared with each other, under other limits, caps, importances and goals.
  Nothing crashed. Where the amounts from an exit of 4 were tried as limits, they were always enough.
- The example at 294 pairs of allowance and target, with seven budgets each. The costs agreed within 5%.
- The time taken by mines of up to 2,000 parts, and the gaps that README.md and NOTES.md name.

No bug was found in the caps.

### Bug 1: with a target, a larger budget can triple the order's cost
machines.csv:

    machine,count,importance
    Crusher,1,
    Truck,10,

parts.csv:

    part,pack_size,pack_price,pack_kg,on_hand,essential_minimum,repair_days,scrap_percent
    Belt,10,363,3,,,,
    Pump,10,1670,42,,,,
    Pin,1,12,16,,,,
    Liner,1,47,229,,,,
    Spring,2,13,135,,,,
    Switch,2,107,5,,,,

uses.csv:

    parent,part,quantity,failures_per_year
    Truck,Belt,1,0.27
    Truck,Pump,1,0.574
    Crusher,Pin,1,0.27
    Crusher,Liner,1,1.786
    Truck,Spring,1,0.059
    Crusher,Switch,1,0.119

Run it with `--budget 2000 --weight 260 --target 74`.

- **The right answer** costs at most 529.00. A target asks for the cheapest order that reaches it, and one
  pack each of Belt, Pin, Liner and Switch gives 74.25% for 529.00 and 253 kg. The program prints that
  very order with `--budget 1000`.
- **The program** orders a pack of Pump for **1,670.00** (81.13%), with exit 0 and no warning. It does the
  same with a budget of 1000000. With a budget of 2500, it does so at every 10 kg from 260 to 310.

README.md allows that the search "may miss the very best order", but this isn't a near miss, and setting a
target is its advice for spending less. On 601 drawn mines with a tight allowance and a target just under
what the first budget buys, tripling the budget made the order over 20% dearer in 6, and over 5% in at
least 15. One of 10 parts went from 2,259.00 to 4,196.00, and one of 20 from 18,694.00 to 26,855.00.

### Bug 2: a mine of 100 heavily used, shared parts takes minutes
    awk 'BEGIN {
      print "machine,count,importance" > "machines.csv"
      print "part,pack_size,pack_price,pack_kg,on_hand,essential_minimum,repair_days,scrap_percent" > "parts.csv"
      print "parent,part,quantity,failures_per_year" > "uses.csv"
      for (m = 0; m < 20; m++) print "M" m ",5," > "machines.csv"
      for (p = 0; p < 100; p++) {
        print "P" p ",1," 10 + p * 37 % 490 "," 1 + p * 7 % 20 ",,,," > "parts.csv"
        for (s = 0; s < 20; s++) print "M" (p + s) % 20 ",P" p ",1," 1 + (p + s) % 10 > "uses.csv"
      }
    }'

Run it with `--budget 16000000 --weight 700000`, which is enough for the whole year.

- **The right answer** comes in seconds. README.md gives 12 s for 2,000 parts, and neither of its slow cases
  applies: there are no assemblies, and the limits can keep every machine supplied.
- **The program** takes **94 s**, and **151 s** with `--target 99`, on an idle machine. The reports look right.
  A like mine of 150 parts, each in 3 of 5 kinds of machine and failing up to 40 times a year, took 89 s.

### For the owner to decide
README.md or NOTES.md names each of these gaps, and each could hurt a planner.

1. **A floor that can be met is sometimes called out of reach.** That happened on 9 of 2,314 drawn mines whose
   floors were just under those of a known order. Here's one, with its three files side by side:

       machine,count,importance,floor_percent    (parts.csv, as above)    (uses.csv, as above)
       Truck,10,,69                              Filter,10,200,5,,,,      Truck,Filter,1,19.242
       Crusher,2,,                               Pin,1,295,17,,,,         Crusher,Pin,1,0.259
                                                 Spring,1,21,19,,,,       Truck,Spring,1,0.16
                                                 Liner,1,25,37,,,,        Crusher,Liner,1,0.845
                                                 Pump,10,3648,92,,,,      Truck,Pump,1,0.748
                                                 Belt,1,56,8,,,,          Truck,Belt,1,0.97

   With `--budget 6000 --weight 240` it exits with 4, and asks for 259 kg. But 21 packs of Filter, 2 of Spring
   and 12 of Belt give the trucks 69.57%, for 4,914.00 and 239 kg. At a budget of 5300, the program finds that
   order if Truck's importance is 200, or if Pin and Liner are capped at 0.
2. **A misspelled optional heading drops every cap, without a word.** Cap the example's Tire at 6 under
   `max packs`, and at 250000 and 12000 kg it orders 12 tires and promises 96.46%. With the cap, it gets 94.54%.
   `max_packs` followed by a no-break space is ignored too, and looks right in a spreadsheet. README.md
   says the same of floor_percent. Should TO CHECK name the columns that were ignored?
3. **A row that's missing from uses.csv isn't always pointed out.** TO CHECK names a part only if nothing at
   all calls for it. Without the example's rows for the Loader's tires and the Alternator's regulator, the
   report promises 97.61%, and has no TO CHECK.
4. **The forecast can be far out where a scarce part is shared.** README.md's two examples with seals still
   print 70% and 67%, where it gives the real figures as 63% and 78%. So a floor of 69 would pass for a truck that
   gets 63%, and the report gives no warning. A cap on a shared subpart leads to just these shortages.

## 2027-01-09, second review, of 56c3d92

The code hasn't changed since the review above, so its two bugs still stand.

### What was tried
- The causes of downtime, by giving the first part in the list unlimited stock, on 1,132 drawn mines.
- The last line of an exit of 4, against a real run with ample limits, on about 5,400 drawn mines, most with caps.
- Time, on other shapes: a subpart in many assemblies, 200 machines listed one by one, 60 floors, 1,000 kinds of
  machine, a chain of 30 assemblies, and a million pieces a year. Only the first took over 12 s.
- The order, against a separately written forecast and search, on drawn mines of 2 to 12 parts: 3,034 without goals,
  and 1,088 with a floor. No order was as much as 2 points below the best found, and one floor was called out of
  reach (question 1 above). Without goals, the two forecasts agreed to the printed digit.
- The forecast, against a separately written simulation, on 2,182 drawn mines. The five that were over 3.5 points
  out all had a shared part (question 4 above).
- Repairs of 0, half a day and over a year. Odd numbers in each column of parts.csv, look-alike names, shuffled
  rows, swapped files, semicolons, and title, total or repeated heading rows. Each was read rightly or refused.

In the inputs below, machines.csv is `machine,count,importance` and one row, and the other two headings are:

    part,pack_size,pack_price,pack_kg,on_hand,essential_minimum,repair_days,scrap_percent,max_packs
    parent,part,quantity,failures_per_year

### Bug 3: the top cause of downtime can be a part that costs no availability
    (machines.csv)    (parts.csv)                  (uses.csv)
    Mill,1,           Liner,1,5000,600,,,,,10      Mill,Liner,60,1
                      Ball,100,200,500,,,,,80      Mill,Ball,20000,1

Run it with `--budget 1000000 --weight 1000000`. The mill gets 18.34%, and both parts are at their caps.

- **The right answer** puts Liner first, with nearly all of the 81.66% that's lost. README.md says that Lost is "the
  availability that the cause costs". The liners stop the mill for good after about two months, and the balls would
  last nearly five. Lifting Ball's cap, or putting 100,000 balls on hand, leaves the mill at 18.34%. Lifting
  Liner's cap gives 39.92%.
- **The program** sends the planner after the wrong supplier:

      Part   Why      Mostly holds up      Short    Lost
      Ball   used up  Mill             3,600.597  57.00%
      Liner  used up  Mill                20.917  24.66%

One cap is enough. With Liner's at 3 and none for Ball, it spends only 32,000.00, since more balls are no use, and
still puts Ball first, with 52.57%. In 14 of the 1,132 drawn mines, unlimited stock of the first part added under
0.1 of a point, where that of a part further down added over 5.

### Bug 4: it says that lifting both limits finds no order, when it does
    (machines.csv)    (parts.csv)                    (uses.csv)
    Truck,1,          Engine,1,20000,500,,,1,5,0     Truck,Engine,1,0.1
                      Pump,1,1000,20,,,7,0,          Engine,Pump,1,0.2
                      Seal,1,10,1,,,,,               Pump,Seal,2,10

Run it with `--budget 3000 --weight 10000 --target 60`.

- **The right answer** is an exit of 4 that asks for 4,180.00 and 98 kg, or less. With a budget of 5000 or 1000000,
  the program itself orders 4 pumps and 18 seals for those amounts, and meets the target.
- **The program** says "Even with both limits lifted, no order was found that meets every goal." So the planner
  gives up on a goal that 1,180.00 more would buy. A floor of 60 gets the same message.

README.md allows that the search may rarely miss the only order that meets the goals, but many meet this one. It
happened on 5 of 1,433 drawn mines, and on 52 of 4,000 with a capped assembly like this. The goal was always within
about 2 points of what ample limits buy.

### Bug 5: 100 assemblies that share two seals take minutes
    awk 'BEGIN {
      print "machine,count,importance\nTruck,5," > "machines.csv"
      print "part,pack_size,pack_price,pack_kg,on_hand,essential_minimum,repair_days,scrap_percent" > "parts.csv"
      print "Seal0,1,1,0.01,,,,\nSeal1,1,2,0.01,,,," > "parts.csv"
      print "parent,part,quantity,failures_per_year" > "uses.csv"
      for (a = 0; a < 100; a++) {
        print "A" a ",1," 3000 - 9 * a ",1,,,5,5" > "parts.csv"
        print "Truck,A" a ",1,0.1\nA" a ",Seal0,4,0.5\nA" a ",Seal1,2,0.5" > "uses.csv"
      }
    }'

Run it with `--budget 1000000 --weight 10000`, which buys 97.50%.

- **The right answer** comes in seconds. There are 102 parts, where README.md gives 12 s for 2,000. No assembly has
  more than two subparts, and the limits keep the trucks supplied all year.
- **The program** takes **131 s** on an idle machine, and **189 s** with `--budget 300000 --weight 1000`. If each
  assembly has two seals of its own, which makes 300 parts, the first run takes 22 s. Unlike bug 2's mine, this
  one has a single kind of machine.

### For the owner to decide
5. **Supplies are shipped for a machine that will have stopped.** README.md says that failures go on while a machine
   is down. So in bug 3's mine with Liner's cap at 3 and none for Ball, the mill runs for about 24 days and wears
   out some 1,300 balls, but the order has 8,500, which weigh 42,500 kg. The report gives no warning.
6. **Parts that nothing uses can make the order worse.** NOTES.md says that the search looks less often in a large
   mine, and unused rows of parts.csv count toward that. Adding 4,000 of them cost over a point in 5 of 1,426 drawn
   mines, and at worst took one from 43.16% to 40.16%.
7. **Less stock can raise the forecast.** README.md calls the method an approximation, but doesn't mention this.
   With limits of 0, this mine gets 46.69% with 30 seals on hand, and 45.07% with 1,000. So a goal of 46 is met
   only by being short of seals.

       Truck,1,    Engine,1,20000,500,,,7,0,0    Truck,Engine,1,0.1
                   Pump,1,100,20,14,,7,0,        Engine,Pump,2,1
                   Seal,10,10,1,30,,,,           Pump,Seal,4,5

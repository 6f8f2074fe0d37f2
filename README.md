# Spares for One Sealift

An Arctic mine gets one ship a year, and then has to live on the spares that it has. This command
chooses the spare parts to send, for the most equipment availability within a budget and a weight
allowance. It prints the order, the curve of availability against spending, and the likeliest causes
of downtime. [NOTES.md](NOTES.md) has its finer rules.

## Planning an order
Build the program, and give it a folder that describes the mine:

    stet build
    tmp/main example --budget 250000 --weight 12000

This is part of what it prints:

    Availability  96.46%, against 46.25% with no order
    Cost          232,470.00 of 250,000.00
    Weight        11,999.5 of 12,000 kg

    ORDER
    Part                       Packs  Pieces  On hand  Minimum  Failures       Cost         kg
    Turbocharger                   4       4        1                7.1  16,800.00    152.000
    Turbo bearing kit              3       6        0                3.9   1,920.00      9.000
    ...

    AVAILABILITY AGAINST SPENDING
          Cost          kg  Availability
     26,200.00     901.000        52.72%  #####################
     46,620.00   1,451.000        79.04%  ################################
    ...

    LIKELIEST CAUSES OF DOWNTIME
    Part            Why        Mostly holds up  Short   Lost
    Diesel engine   in repair  Haul truck       0.407  1.13%
    Mill gearbox    in repair  Ball mill        0.031  0.94%
    ...

- **Availability** is the share of the year that machines aren't waiting for a part, weighted by their
  count and importance.
- **Failures** is how many pieces will be called for in the year, including those that get repaired.
- Each point of **the curve** is a real order, and the last is the one to place.
- **Short** is the number of pieces missing on an average day, and **Lost** is the downtime that belongs
  to that cause.
- **TO CHECK**, if it's there, points out what may be a slip in the files, and parts that are at their caps.

The exit code is 1 if the essential minimums don't fit the limits or the caps, 2 for a mistake in the
files or the command line, 3 if the output couldn't be written, and 4 if the goals are out of reach.

### The three files
The folder holds three CSV files, as [example/](example) does. Every column below has to be there, in
any order, except floor_percent and max_packs. Other columns are ignored.

| File | Column | Meaning | If blank |
|-|-|-|-|
| machines.csv | machine | A kind of machine | |
| | count | How many the mine has | |
| | importance | How much each counts in the mine's availability | 1 |
| | floor_percent | The least availability that this kind of machine must get | no floor |
| parts.csv | part | An assembly or a plain part | |
| | pack_size | Pieces in a pack | |
| | pack_price, pack_kg | For a whole pack, to at most 2 and 3 decimal places | |
| | on_hand | Usable spare pieces at the mine | 0 |
| | essential_minimum | The pieces that the mine must start the year with, counting those on hand | not essential |
| | repair_days | How long a repair at the mine takes | can't be repaired |
| | scrap_percent | Failed pieces that are beyond repair | 0, if it can be repaired |
| | max_packs | The part's cap: the most packs that its supplier can deliver, 0 or more | no cap |
| uses.csv | parent, part | The part is fitted in this machine or assembly | |
| | quantity | Pieces in one parent | |
| | failures_per_year | For each fitted piece. **For an assembly, leave out the failures of its listed subparts,** which are added on | |

Assemblies can nest, and a part can be used in many places, which then share its stock.

### Goals
The essential minimums come first, then each machine's **floor**, and what's left goes where it buys the
most availability. A **target** asks instead for the cheapest order that gives the mine some
availability, and still meets the minimums, floors and limits:

    tmp/main example --budget 250000 --weight 12000 --target 95

    Availability  95.00%, against 46.25% with no order
    Target        95.00%
    Cost          179,500.00 of 250,000.00
    ...

A floor or a target is above 0 and at most 100, with up to two decimals. If no order is found that meets
them all, there's no report. The message then gives a budget and a weight that are enough, if it found
any. Type those without their commas.

## How it works
A failed piece is swapped for a spare, and then scrapped or repaired. Nothing replaces scrap until the
next sealift, and a repair waits if it needs a subpart that has run out. Shortages are forecast through
the year by Sherbrooke's VARI-METRIC approximation.

The search starts from the minimums, adds the packs that buy the most for their money and weight, and
then tries exchanges. If the limits can't supply every machine all year, it also tries keeping only the
cheapest ones running. With goals, it ends by going back and forth between orders that meet them and
orders that fit the limits.

## Known limits
### The forecast is an approximation
Goals are judged by the forecast, so these limits apply to them too.
- It assumes that failures come at random at a steady rate, that the workshop has no queue, and that no
  part is taken from another machine or from scrap.
- Failures go on while a machine is down, so supplies can be ordered for a machine that will already
  have stopped.
- It's too hopeful for a machine that shares an unstocked part with slow repairs. If a truck needs one
  seal a year and 60-day pump repairs need four, the truck is forecast at 70% with no seals, and really
  gets 63%. With 180-day repairs the forecast is 75%.
- It's too gloomy for a machine whose assemblies all wait for the same scarce subpart. If a mill's ten
  pumps each need two seals a year, 15 seals are forecast to give 67%, and really give 78%.
- Being short of a heavily used subpart can raise the forecast, even without a cap. One mine gets 46.69%
  with 30 seals, against 45.07% with 1,000.
- Downtime belongs to the part that stopped the machine, so curing the top cause may gain less than its
  Lost. Where parts are repaired, Lost can be 5 points out, and 10 for a subpart. Slow repairs that wait
  on several subparts weren't measured.

### The search can miss the best order
- A larger budget can give a dearer order that is slightly worse. With a budget of 300000, the example
  gets 96.43% for 293,040.00. To spend less, set a target.
- A machine that's dear to run can get very little, unless a floor, its importance or its parts'
  minimums say otherwise.
- The curve's points come from a quicker search, so a run with a point's budget may do better. When
  supplies run out, the worst point on 120 mines was 7 points below an order made by hand.
- A large mine is searched more coarsely, so thousands of unused rows in parts.csv can make the order worse.
- Goals that can be met may be called out of reach. That's likelier with a capped assembly, where a
  shortage can raise the forecast. Of 1,000 mines that were drawn to provoke it, 6 were wrongly told
  that no order was found even with both limits lifted.

This is how often the search missed on drawn mines whose goals could be met, with allowances that were
just the weight of a good order. `slow/goal_misses.sh` measures it again.

| Parts | Compared with | Goals | Mines | Called out of reach | Worse order | At worst |
|-|-|-|-:|-:|-:|-|
| 4 to 7 | every possible order | floors | 2,000 | 0 | 2 | 0.15 points lower |
| | | target | 2,000 | 0 | 0 | |
| | | both | 2,000 | 0 | 0 | |
| 10 to 30 | one order that meets the goals | floors | 200 | 0 | 0 | |
| | | target | 200 | 0 | 0 | |
| | | both | 200 | 0 | 0 | |

The larger mines may have misses that this comparison can't see. In another trial of 300, one order cost
3% too much. Mines of over 30 parts weren't measured, and get less of the search's last step.

### Some slips in the files aren't caught
- A misspelled heading for floors or caps means no floors, or no caps. TO CHECK names the ignored
  headings, but the order is still made, and an exit of 1 or 4 names none.
- A row that's missing from uses.csv isn't noticed if something else uses the part.

### Some mines are slow
The example takes under a second, 2,000 parts about 12 s, and 10,000 about 45 s. These are slow for their size:

| Mine | Time |
|-|-|
| 100 assemblies that share two seals | 10 s, against 17 s with their own. If seals seldom fail, both take under 5 s, and sharing can be the slower |
| One assembly with 400 direct subparts | 20 s, and three minutes with 2,000 |
| 2,000 heavily used parts, with half the money that they need | about a minute |
| 100 heavily used parts, each shared by 20 kinds of machine | about two minutes, and longer with a target |

Goals can make a run about four times as long, plus two seconds. If the limits buy almost nothing,
working out what to ask for still takes about as long as planning with enough.

## What's proved, and what's only tested
The proofs take the files and the command line as they were read, stop before the report is laid out as
text, and cover the runs that don't crash. By availability, they mean the figure that the program holds
for an order. These things are proved:
- The order and every point of the curve are within the budget, the allowance and the caps. They consist
  of whole packs, and their totals are exact.
- In each of them, every essential part reaches its minimum, counting the stock on hand, and every
  machine's rounded availability reaches its floor.
- Each point costs more than the one before, and has more availability before rounding. Only the last
  reaches the target, and it's the order in the report. The steps that weed out points drop one only if
  it misses a floor, or if a cheaper one is as available or reaches the target.
- A minimum calls for the fewest packs that reach it. The forecasts that value packs, and the one in the
  report's summary, count the pieces on hand plus those ordered.
- The plan is refused exactly when no order could meet the minimums within the limits and the caps. A
  mistake that's found in reading the files exits with 2. Otherwise the program goes on to print the
  report, unless a part fails too often to calculate, or there are goals and it finds no order for them.
- If floors alone give a plan, adding a target that this plan reaches doesn't exit with 4, and costs no more.
- Apart from the help, standard output gets only the report, once, and never with an exit of 1, 2 or 4.
  A plan ends with 0 only if its report was written.

Every run also checks that its order meets the goals by a fresh forecast, and would crash rather than
print one that doesn't.

The rest is only tested, mostly on drawn mines of six shapes:
- **The forecast** matches a plain version of the same method to seven places. On small mines, it's within
  half a point of a simulation, or 2.5 points if parts are shared. The causes of downtime are compared
  with a simulation too.
- **How good the order is.** The proofs would pass an order of the minimums alone. It's the best possible
  on at least 783 of 800 small mines, and within a point on all. When supplies can't last the year, it's
  at most 2 points below an order made by hand. There are such trials of caps and of the curve too.
- **Which points the curve tries,** and that each one's figure is the forecast for its own order.
- **That goals are reached when they can be.** The proofs would pass an exit of 4 for any goals. Tests
  compare the orders for goals with every possible order, and try the amounts that an exit of 4 gives.
- **Reading the files, rounding and the printed text,** whose figures are worked out afresh from the
  printed packs.
- **That stock on hand reduces the other purchases,** that the program doesn't crash, and that it gives
  the same report each time.

`stet prove` checks the proofs, and `stet test --scripts` runs the tests. The longer trials are in slow/.

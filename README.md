# Spares for One Sealift

Chooses the spare parts to ship to an Arctic mine for a whole year, for the most equipment
availability within a budget and a weight allowance. It prints the order, the curve of availability
against spending, and the likeliest causes of downtime. It can also order to
[goals](#goals): a floor for each kind of machine, and a target for the mine. It orders no more than
a supplier's [cap](#caps).

    stet build
    tmp/main example --budget 250000 --weight 12000

Part of what that prints:

    Availability  96.46%, against 46.25% with no order
    Cost          232,470.00 of 250,000.00
    Weight        11,999.5 of 12,000 kg

    ORDER
    Part                       Packs  Pieces  On hand  Minimum  Failures       Cost         kg
    Turbocharger                   4       4        1                7.1  16,800.00    152.000
    Turbo bearing kit              3       6        0                3.9   1,920.00      9.000
    Fuel injector                  2      12        8               11.8   6,600.00     18.000
    ...

    AVAILABILITY AGAINST SPENDING
          Cost          kg  Availability
     26,200.00     901.000        52.72%  #####################
     46,620.00   1,451.000        79.04%  ################################
     67,360.00   2,854.000        83.39%  #################################
    ...

    LIKELIEST CAUSES OF DOWNTIME
    Part            Why        Mostly holds up  Short   Lost
    Diesel engine   in repair  Haul truck       0.407  1.13%
    Mill gearbox    in repair  Ball mill        0.031  0.94%
    Tire            used up    Haul truck       0.221  0.69%
    ...

It exits with 1 if the plan is refused because the essential minimums don't fit the limits or the caps,
with 2 for a mistake in the files or the command line, with 3 if the output couldn't be written, and
with 4 if the goals are out of reach.

## The planners' files
The folder holds three CSV files, as [example/](example) does. Every column below but floor_percent
and max_packs has to be there, in any order. A heading's case doesn't count, and nor do spaces around it,
no-break ones included. Other columns are ignored, though no two may have the same name.

The program doesn't guess what a heading means, so a misspelled one for floors or caps means no floors, or
no caps. But if machines.csv lacks floor_percent, or parts.csv lacks max_packs, and that file has ignored
columns, TO CHECK begins by naming them, machines.csv first:

    parts.csv has no column max_packs. Ignored: "max packs", "Supplier".

Headings are quoted as written, in the file's order, and blank ones are left out. **That's only a warning,
and only in a report.** The order is still made without those floors or caps, and an exit of 1 or 4 names
no headings. Nor are any named for a file that has its column, even if all its cells are blank. So to be rid
of the line, add the column and leave it blank.

| File | Column | Meaning | If blank |
|-|-|-|-|
| machines.csv | machine | A kind of machine | |
| | count | How many the mine has | |
| | importance | How much each counts in the mine's availability | 1 |
| | floor_percent | The least availability that this kind of machine must get | no floor |
| parts.csv | part | An assembly or a plain part | |
| | pack_size | Pieces in a pack | |
| | pack_price, pack_kg | For a whole pack, to at most 2 and 3 decimal places | |
| | on_hand | Usable spare pieces at the mine | 0 |
| | essential_minimum | Marks the part essential: the mine must start the year with this many, counting those on hand | not essential |
| | repair_days | How long a repair at the mine takes | can't be repaired |
| | scrap_percent | Failed pieces that are beyond repair | 0, if it can be repaired |
| | max_packs | The part's cap: the most packs that can be ordered | no cap |
| uses.csv | parent, part | The part is fitted in this machine or assembly | |
| | quantity | Pieces in one parent | |
| | failures_per_year | For each fitted piece. **For an assembly, leave out the failures of its listed subparts,** which are added on | |

Assemblies can nest, and a part can be used in many places, which then share its stock.

## Caps
If a supplier can get only a few packs to the dock, or none, put that number in the part's max_packs.
It's a whole number, 0 or more. It counts ordered packs, not pieces, and stock on hand doesn't use it up.
Neither the order nor any point of the curve goes over a cap.

The money and cargo space that a capped part can't take go where they buy the most availability. At
250000 and 12000 kg, a cap of 6 for the example's Tire leaves the mine 94.54%, where striking out the
extra tires by hand leaves 93.85%. So that you know which suppliers to chase, the report ends with each
part whose packs equal its cap, 0 included, in the order of parts.csv:

    TO CHECK
    Tire is at its cap of 6.

Goals are met with other parts if they can be, and are otherwise out of reach. Lifting both limits doesn't
lift the caps. If an essential minimum needs more packs than the part's cap, the plan is refused with
exit code 1, and the message names the part. Lower the minimum, or find more packs.

## Goals
A **floor** is the least availability that a kind of machine must get, whatever its importance. The
essential minimums come first, then every floor, and what's left goes where it buys the mine the most
availability. At 250000 and 12000 kg, a floor of 98 for the example's Ball mill leaves the mine 94.80%.

A **target** asks instead for the cheapest order that gives the mine that availability, and meets the
minimums and floors. Among equally cheap orders it takes the most available. The budget and the allowance
are still required, and still bind. If the stock at the mine is enough, nothing is ordered.

    tmp/main example --budget 250000 --weight 12000 --target 95

    Availability  95.00%, against 46.25% with no order
    Target        95.00%
    Cost          179,500.00 of 250,000.00

Each goal is above 0 and at most 100, with up to two decimals. It's met if the figure, rounded as the
report prints it, is at least the goal. That figure is the forecast's, with the limits that are given
under [How it works](#how-it-works). If any machine has a floor, the machine table has a column Floor.

Minimums that don't fit are refused first. Otherwise, if no order is found that meets every goal
within the limits, there's no report, and the exit code is 4:

    spares: the goals are out of reach
    The order made without goals misses these:
      The floor for Generator is 99.00%, and it gets 89.64%.
    With both limits lifted, the cheapest order found that meets every goal costs 700.00 and weighs 46 kg.

A run with those two amounts as its limits succeeds. Type them without their commas. The last line may
instead say that no order was found.

The search may miss the very best order, and so, rarely, the only one that meets the goals. But if the
order made without goals meets them all, the run succeeds. With floors alone its availability is no lower,
and with a target its cost is no higher. And if a run with floors alone reaches some availability, adding a
target no higher succeeds, and costs no more.

This is how often the search missed, on drawn mines with tight allowances, whose goals could all be met.
`slow/goal_misses.sh` measures it again.

| Parts | Compared with | Goals | Mines | Called out of reach | Worse order | At worst |
|-|-|-|-:|-:|-:|-|
| 4 to 7 | every possible order | floors | 2,000 | 0 | 2 | 0.15 points lower |
| | | target | 2,000 | 0 | 0 | |
| | | both | 2,000 | 0 | 0 | |
| 10 to 30 | one order that meets the goals | floors | 200 | 0 | 0 | |
| | | target | 200 | 0 | 0 | |
| | | both | 200 | 0 | 0 | |

Each allowance is just the weight of a good order, and the goals are that order's figures, or up to a point
less. In the small mines, it always rules out the cheapest order that meets the goals. The larger ones have
too many orders to try, so they may have misses that this comparison can't see. In another trial of 300
like them, one order cost 3% too much. Mines of over 30 parts weren't measured, and get less of the
search's last step.

A capped assembly can make the forecast rise when a subpart is short, and a goal that only such an order
meets is easier to miss. Of 1,000 mines that were drawn to be like that, with goals within a point of what
ample limits buy, 6 were wrongly told that no order was found with both limits lifted.

## Reading the report
- **Availability** is the share of the year that machines aren't waiting for a part, weighted by
  their count and importance.
- **Failures** is how many pieces will be called for in the year, including those that get repaired.
- **The curve** runs from the essential minimums up to the order. Each point is a real order, from a
  quicker search than the order's own. It's shown only if it gives more availability than every cheaper
  point, before rounding. A run with that budget may do better, by a few points if supplies run out.
  With floors, it starts at the cheapest order found that meets them, and every point meets them. With
  a target, only the last point reaches it.
- **The order** is the curve's last point. If a cheaper point gives as much availability as the order
  that the search found, the best such point (the cheapest, in a tie) is the order instead. So is a cheaper
  point that reaches the target.
- **Short** is the part's expected shortage, in pieces missing on an average day, and **Lost** is the
  downtime that belongs to the cause. A machine's downtime belongs to the part that stopped it, for as
  long as that part is missing, so a part that runs short while the machine already stands gets none of
  that time. Curing the top cause may therefore gain less than its Lost, if another is close behind. A
  repair's wait for a subpart is blamed on the subpart. All the causes add up to all that's lost, and
  ties follow the order of parts.csv.
- **Where parts are repaired, Lost is an approximation.** A shortage is taken to end at the same rate
  however long it has lasted. An assembly's share is divided between scrap, the workshop and its subparts
  by where its missing pieces are, and among its subparts by whose queues grew as that share rose.

## How it works
A failed piece is swapped for a spare, and then scrapped or repaired. Nothing replaces scrap until
the next sealift. If a subpart was at fault, the repair can't finish without a new one. Shortages
are calculated through the year by Sherbrooke's VARI-METRIC approximation. It assumes that failures
come at random at a steady rate, even while a machine is down, that the workshop has no queue, and
that no part is taken from another machine or from scrap.

A part's shortage is divided among its users by who is calling for it at the time. That's **too
hopeful for a machine that shares an unstocked part with slow repairs,** which begin to call for it
later in the year. Say that a truck needs one seal a year, and 60-day pump repairs need four. With no
seals, the truck is forecast at 70% and is really available for 63%. With two, both figures are 88%.
The slower the repairs, the wider the gap: with 180 days, the forecast is 75%.

A machine's parts are taken to run short independently. That's **too gloomy for a machine whose
assemblies all wait for the same scarce subpart.** Say that each of a mill's ten pumps needs two seals
a year, and there are no spare pumps. With 15 seals, the mill is forecast at 67% and is really
available for 78%. With 30, both figures are 100%.

The search starts from the essential minimums, adds the packs that buy the most availability for
their money and weight, and then tries exchanges. If the limits can't keep every machine supplied all
year, it also tries rationing: it picks the machines that are cheapest to keep running, and buys each
one's supplies to run out together. So **a machine that's dear to run can get very little,** unless
a floor, its importance or its parts' minimums say otherwise. Rationing counts only the running that
the caps allow, and the spare assemblies that have to stand in for a capped subpart.

It can miss the very best order, so **a larger budget can give a dearer order that is slightly
worse.** At 12000 kg, the example gets 96.46% for 232,470.00 from a budget of 250000, and 96.43% for
293,040.00 from 300000. To spend less, set a target.

With goals, it first makes the order without them. It then looks for the cheapest order that meets
them, by adding the packs that do most for the goals that are still missed, removing those that
turn out not to be needed, and trying exchanges. If that's too heavy, it puts a price on weight. With
floors alone, it goes on to spend the rest, and never removes a pack that a floor needs. Each of these
searches ends by going back and forth between orders that meet the goals and orders that fit the limits,
for up to about half a second, and keeps the best that does both. With floors and a target, it first makes
the plan for the floors alone.

It takes under a second for the example, about 12 s for 2,000 parts and 45 s for 10,000. It's slower
if one assembly has hundreds of direct subparts: 20 s for 400, and three minutes for 2,000. It's also
slower when it has to ration: about a minute for 2,000 heavily used parts and half the money they need.
100 assemblies that share two seals take about 10 s, against 17 s with two seals each. If the seals seldom
fail, both take under 5 s, and sharing can be the slower.

A run with goals takes up to about four times as long as one without, and up to two seconds more. The
exception is limits that buy almost nothing: a run without goals is then over at once, but working out what
to ask for still takes about as long as planning with enough.

## What's proved, and what's only tested
The proofs take the files and the command line as they were read, and stop before the report is laid out
as text. They cover the runs that don't crash. Where they speak of availability, they mean the figure
that the program holds for an order. That this figure is right, and is rounded correctly, is only tested.

Proved of the order, and of every point of the curve:
- It never exceeds the budget or the weight allowance, and its totals are the exact sums of its packs.
- It consists of whole packs, never a negative number of them, and never more than a part's cap.
- Every essential part reaches its minimum, counting the stock on hand.
- Each machine's availability, once rounded, is at least its floor.

Proved of the curve:
- Each point costs more than the one before, and has a higher availability before rounding.
- No point but the last reaches the target.
- The last point is the order in the report: the one behind its summary, its table of packs and its list of
  parts at their caps.
- The steps that weed out points drop one only if it misses a floor, or if a cheaper one is as available or
  reaches the target. Which points they're given is only tested.

Proved of the command:
- Once the files are read, it refuses the plan (exit 1) exactly when no order could meet the essential
  minimums within the limits and the caps.
- Otherwise it goes on to print the report, unless the goals are out of reach (exit 4) or a part fails too
  often to calculate.
- It exits with 4 only if there's a floor or a target. It isn't proved that they really are out of reach.
- If a run with floors alone gives a plan, the same run with a target that this plan reaches doesn't exit
  with 4, and its order costs no more.
- If it finds a mistake as it reads the files, it exits with 2.
- No report is printed with an exit of 1, 2 or 4, and a plan ends with 0 only if its report was written.
- Apart from the help, standard output gets only the report, once.

Proved of the stock at the mine:
- An essential minimum calls for the fewest packs that bring the stock up to it.
- The forecast that the search values packs by is given the pieces on hand plus those ordered, at every
  step. So is the forecast in the report's summary. The forecasts for the curve's other points, and the one
  that tells the search when its goals are met, are only tested.

Checked on every run: the order meets every floor and the target, by a fresh forecast of the packs that are
printed. If it didn't, the program would crash, and print no order.

Only tested. The drawn mines have six shapes, from no assemblies to parts that are nested in a
chain or shared at several levels. They have up to three kinds of machine, repairs, stock and minimums.
- Reading the files and the command line, and which mistakes are found in them.
- Which ignored headings are named, on 40 drawn mines with drawn headings.
- That the program doesn't crash, and gives the same report each time.
- The printed text. For 90 drawn mines, the order's cells, the totals and the availabilities are worked
  out afresh from the printed packs. Refusals are tried a cent and a gram short of the minimums.
- That stock on hand reduces the purchases beyond the minimums. On 120 drawn mines, packs on hand lead
  to the same order as packs that had to be bought, less those packs.
- The forecast, under the assumptions above. On 120 drawn mines it matches a plain version of the same
  method to seven places. On 90, it's compared with a simulation of each failure and repair. Each
  machine is within half a point if the mine has no shared part, and within 2.5 points otherwise, and
  the average gap is under 0.2. Other mines can be further out, as the seals show above.
- How good the order is: the proofs would pass an order of the minimums alone. On 800 small mines it's
  compared with every possible order. It's the best one in at least 783, and within 1 point of it in
  all. On 48 mines that can't afford a year's supplies, it's at most 2 points below what a planner could
  order by hand.
- That a point's figure is its order's forecast, which points are tried, and how good they are. On 18
  such mines, each point is at most 3 points below the planner's order for its cost.
  Others can be further out: the worst of 120 was 7 points below.
- That goals are reached when they can be: the proofs would pass an exit of 4 for any goals. On 270 small
  mines, goals that some order meets are all reached. On those and others, the amounts that an exit of 4
  gives are enough, and the order is no worse than one without goals that meets them. On 30 mines with a
  capped assembly, it gives amounts whenever the order without goals or limits meets the goals.
- How good an order with goals is, against every possible order of small mines. It's the cheapest on 360
  mines with no limits, and the best on 300 with tight allowances. On 40 mines whose best order misses a
  floor, it's the best that meets the floors. A wider trial is under [Goals](#goals). The time that goals
  take was measured by hand.
- That sharing two seals is no slower than having two for each assembly, on three mines of 40 to 100
  assemblies.
- How good an order with caps is. On 144 small mines it's the best possible, and goals that some order
  meets are reached. On 24 that can't afford a year's supplies, it's at most 2 points below a planner's.
- Which parts are named as being at their caps, or over them in a refusal, on 36 drawn mines and a
  large one.
- The causes of downtime. On drawn mines with no assemblies, each part's Lost is compared with a
  simulation. It's within 0.7 points on 45 mines with no repairs, which is the simulation's own noise, and
  within 5 points on 45 with repairs, where the average gap is under 1. On 30 mines, putting the parts
  inside an assembly that's repaired at once moves a part's Lost by under 10 points. Slower repairs that
  wait on several subparts weren't measured.

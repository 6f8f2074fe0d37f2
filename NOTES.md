# Notes

## Open questions about the spec
- How accurate must the forecast be? A machine's figure can be out by over 10 points in two kinds of
  mine, both with a shared part that's far short (README.md has a case of each). Mending either would
  slow the search and move the example's figures, which earlier tickets quote, so they've been left.
  - It's too high if the part is shared with a slow repair that only begins to call for it months into
    the year. A shortage is divided by who is calling now, and could be divided by who called while it
    built up.
  - It's too low if many of the machine's own assemblies wait for the part. Their waits are taken to
    be independent, and could be counted as one shortage.
- Must a larger budget never give a worse order? It can now, since the search isn't exhaustive. On the
  example at 12000 kg, budgets from 280000 to 400000 spend up to 60,570.00 more than 250000 does, for up
  to 0.04 points less. A full search at each of the curve's budgets would make that rarer, and take
  about ten times as long. Only an exact search would rule it out.
- May a machine be left with hardly any supplies? When money is short, the most availability can come from
  keeping the cheap machines running all year and letting a dear one stop within weeks, and that's
  what is ordered. The other way is a floor under each machine, at some cost to the total.

## Rules that must always hold
1. The order and every point of the curve never cost more than the budget, or weigh more than the
   allowance.
2. Every quantity in them is a whole number of packs.
3. In each of them every essential part reaches its minimum, counting the stock at the mine, or the
   plan is refused. It is refused only when the minimums really don't fit.
4. Stock at the mine is counted before anything is bought.
5. The forecast counts repairs that wait on smaller parts, and nothing that's scrapped comes back
   before the next sealift.
6. Money and cargo space go where they buy the most availability, though the search may miss the
   very best order.
7. A mistake in the planners' files is reported, and never planned around.
8. Down the curve, each point costs more than the one before and gives more availability.
9. The curve's last point is the order that's printed.

## Other rules that a user would notice
- Money may be left unspent: packs that add less than a second of running time a year aren't ordered.
- The forecast looks at the mine up to six days apart. Two orders whose supply of a heavily used part
  runs out between the same two looks can tie, and then the cheaper point is ordered.
- With over 500 parts, or over 500 rows of uses.csv that fit a part in a machine, the search looks less
  often: from 4,000 on, up to 48 days apart. The printed figures still use every look.
- Names match whatever their case. A machine and a part can't share a name.
- A part can be listed only once in each parent, and can't contain itself.
- A part with no repair_days can't have a scrap_percent below 100.
- The subparts of an assembly that can't be repaired add to its failures, and aren't ordered for it.
- So that the arithmetic holds, a count of pieces is at most 10^15, and a part can fail at most a
  billion times a year. More is reported as a mistake in the files.
- A refusal goes to standard error, lists what the minimums need, and prints no order.
- The ten worst causes of downtime are shown, leaving out any that would print as 0.00%.
- The report ends by naming machines that have no parts, and non-essential parts that no failure
  calls for, in case uses.csv lacks a row.
- The same files and limits always give the same report.

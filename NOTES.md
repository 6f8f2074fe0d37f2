# Notes

## Open questions about the spec
None.

## Rules that must always hold
1. The order and every point of the curve are within the budget and the allowance, whatever the goals.
   Each quantity in them is a whole number of packs, and no more than the part's cap.
2. Stock at the mine is counted before anything is bought. It counts toward a minimum, and doesn't use
   up a cap.
3. In the order and at every point, each essential part reaches its minimum, or the plan is refused. It
   is refused only when the minimums really don't fit the limits or the caps, and before any goal is
   looked at.
4. The minimums come first, and then every floor, whatever the machine's importance. Without a target,
   the rest of the money and cargo space go where they buy the most availability, including what a capped
   part can't take. With one, the order is the cheapest that meets every goal, and the most available of
   those. But if the stock at the mine meets the minimums, the target and the floors, not even free packs
   are ordered. The search may miss the very best order.
5. A printed order meets every goal by the report's own figures, rounded as they're printed. If no such
   order is found within the limits, there's no report, and the exit code is 4. A run whose limits are
   the cost and weight that the message gives succeeds. Lifting the limits doesn't lift the caps.
6. Asking for what a run already gives never does worse. If the order made without goals meets them all,
   or the order for the floors alone reaches the target, the run succeeds. With floors alone its
   availability is no lower than that order's, and with a target its cost is no higher.
7. The curve starts at the cheapest order found that meets the minimums and floors, and ends at the order
   that's printed. Each point costs more than the one before and gives more availability. Every point
   meets every floor, and only the last reaches a target.
8. The forecast counts repairs that wait on smaller parts, and nothing that's scrapped comes back
   before the next sealift.
9. A machine's downtime belongs to the part that stopped it, for as long as that part is missing, and
   a repair's wait to the subpart. Where parts are repaired, an approximation will do. The causes add up
   to all that's lost.
10. A mistake in the planners' files is reported, and never planned around.
11. If a file lacks its column for floors or caps, a report names every heading that was ignored there.

## Other rules that a user would notice
The files:
- Names and headings match whatever their case, and spaces around a heading don't count, no-break ones
  included. A machine and a part can't share a name.
- Two columns can't have the same name, even if they're ignored. Empty headings may repeat, but not two
  that are the very same run of spaces.
- A part can be listed only once in each parent, and can't contain itself.
- A part with no repair_days can't have a scrap_percent below 100.
- So that the arithmetic holds, a count of pieces is at most 10^15, and a part can fail at most a
  billion times a year. More is reported as a mistake in the files, and so is a cap of 2^63 or more.

The order:
- Money may be left unspent: packs that add less than a second of running time a year aren't ordered,
  unless a goal needs them.
- The subparts of an assembly that can't be repaired add to its failures, and aren't ordered for it.
- The forecast looks at the mine up to six days apart. Two orders whose supply of a heavily used part
  runs out between the same two looks can tie, and then the cheaper point is ordered.
- With over 500 parts, or over 500 rows of uses.csv that fit a part in a machine, the search looks less
  often: from 4,000 on, up to 48 days apart. The printed figures, and whether a goal is met, still
  use every look.
- A subpart that's inside 16 or more assemblies, and is used by the dozen, is bought in longer strides. Its
  quantity can then be some packs from the very best.
- If the order made without goals meets every floor and there's no target, the search keeps that order,
  and only the curve is drawn afresh.
- If a cheaper point of the curve gives as much availability as the search's order, the best such point
  (the cheapest, in a tie) is the order instead. So is a cheaper point that reaches the target. Points are
  compared before rounding, so several can print alike.

The report:
- If any machine has a floor, the table of machines has a column Floor.
- The ten worst causes of downtime are shown, leaving out any that would print as 0.00%. They're ranked
  before rounding, so two that print alike needn't be a tie. Ties follow the order of parts.csv.
- When the part that stopped a machine comes back, the downtime passes to the one that has been missing
  longest. A shortage is taken to end at the same rate however long it has lasted.
- An assembly's downtime is divided between scrap, the workshop and its subparts by where its missing
  pieces are, and among its subparts by whose queues grew as that share rose.
- TO CHECK begins with the ignored headings, machines.csv first, quoted as written and in the file's
  order. Blank ones are left out. A file gets no such line if that leaves none, or if it has its column
  for floors or caps, even a blank one.
- It then names machines that have no parts, and non-essential parts that no failure calls for. It ends
  with each part whose packs equal its cap, in the order of parts.csv, even if the cap is 0 or no more of
  the part would have been bought.

Instead of a report, on standard error:
- A refusal lists what the minimums need, and names each part whose minimum is over its cap. If their
  total is too large to count, it says only that.
- An exit of 4 lists the goals that the order made without goals misses, and what that order gets. Its
  amounts are those of the cheapest order found with both limits lifted.

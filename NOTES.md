# Notes

## Open questions about the spec
- **What is "equipment availability"?** Taken as the share of the year that machines aren't waiting
  for a part, averaged over all machines. Planners can make some machines count for more.
- **Must the order be the very best one?** The spec says both "maximizing" and "adds spares where
  they buy the most availability". Taken as the second: a search that can miss the best order.
- **Does an assembly's failure rate include its subparts' failures?** Taken as no: they are added on.
- **Does stock at the mine count toward an essential part's minimum?** Taken as yes.

## Rules that must always hold
1. The order never costs more than the budget, or weighs more than the allowance.
2. Every quantity ordered is a whole number of packs.
3. Every essential part reaches its minimum, or the plan is refused. It is refused only when the
   minimums really don't fit.
4. Stock at the mine is counted before anything is bought.
5. The forecast counts repairs that wait on smaller parts, and nothing that's scrapped comes back
   before the next sealift.
6. Money and cargo space go where they buy the most availability.
7. A mistake in the planners' files is reported, and never planned around.

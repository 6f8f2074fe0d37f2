Availability  6.67%, against 6.67% with no order
Cost          0.00 of 0.00
Weight        0 of 0 kg

ORDER
Nothing is ordered.

AVAILABILITY BY MACHINE
Machine  Count  No order  This order
Mill         1     6.67%       6.67%

AVAILABILITY AGAINST SPENDING
Cost     kg  Availability
0.00  0.000         6.67%  ###

LIKELIEST CAUSES OF DOWNTIME
Part   Why      Mostly holds up   Short    Lost
Liner  used up  Mill             27.100  93.33%

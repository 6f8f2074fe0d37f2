Availability  67.60%, against 67.60% with no order
Cost          200.00 of 200.00
Weight        6 of 6 kg

ORDER
Part  Packs  Pieces  On hand  Minimum  Failures    Cost     kg
Mask      2       8        1        6       0.0  200.00  6.000

AVAILABILITY BY MACHINE
Machine  Count  No order  This order
Truck        2    76.10%      76.10%
Loader       1    61.92%      61.92%

AVAILABILITY AGAINST SPENDING
  Cost     kg  Availability
200.00  6.000        67.60%  ###########################

LIKELIEST CAUSES OF DOWNTIME
Part  Why      Mostly holds up  Short    Lost
Hose  used up  Loader           1.245  32.40%

Availability  59.52%, against 36.72% with no order
Target        40.00%
Cost          100.00 of 1,000.00
Weight        5 of 19 kg

ORDER
Part  Packs  Pieces  On hand  Minimum  Failures    Cost     kg
Belt      1       1        0                2.0  100.00  5.000

AVAILABILITY BY MACHINE
Machine  Count  No order  This order
Truck        1    36.72%      59.52%

AVAILABILITY AGAINST SPENDING
  Cost     kg  Availability
  0.00  0.000        36.72%  ###############
100.00  5.000        59.52%  ########################

LIKELIEST CAUSES OF DOWNTIME
Part  Why      Mostly holds up  Short    Lost
Belt  used up  Truck            0.432  22.26%
Hose  used up  Truck            0.250  18.22%

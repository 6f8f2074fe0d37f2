Availability  97.67%, against 97.67% with no order
Target        95.00%
Cost          0.00 of 1,000.00
Weight        0 of 100 kg

ORDER
Nothing is ordered.

AVAILABILITY BY MACHINE
Machine  Count   Floor  No order  This order
Truck        1  90.00%    97.67%      97.67%

AVAILABILITY AGAINST SPENDING
Cost     kg  Availability
0.00  0.000        97.67%  #######################################

LIKELIEST CAUSES OF DOWNTIME
Part  Why      Mostly holds up  Short   Lost
Belt  used up  Truck            0.028  2.33%

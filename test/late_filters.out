Availability  61.05%, against 61.05% with no order
Cost          0.00 of 0.00
Weight        0 of 0 kg

ORDER
Nothing is ordered.

AVAILABILITY BY MACHINE
Machine  Count  No order  This order
Truck        3    42.00%      42.00%
Pump         1    89.64%      89.64%

AVAILABILITY AGAINST SPENDING
Cost     kg  Availability
0.00  0.000        61.05%  ########################

LIKELIEST CAUSES OF DOWNTIME
Part    Why      Mostly holds up  Short    Lost
Belt    used up  Truck            1.500  18.77%
Filter  used up  Truck            7.751  16.03%
Seal    used up  Pump             0.132   4.15%

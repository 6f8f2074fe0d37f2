Availability  86.93%, against 69.00% with no order
Cost          470.00 of 500.00
Weight        26 of 30 kg

ORDER
Part    Packs  Pieces  On hand  Minimum  Failures    Cost      kg
Belt        1       1        1                2.0  150.00   8.000
Hose        2       2        0                0.8  160.00  16.000
Filter      2       2        0        1       0.8  160.00   2.000

AVAILABILITY BY MACHINE
Machine  Count  No order  This order
Truck        4    69.00%      86.93%

AVAILABILITY AGAINST SPENDING
  Cost      kg  Availability
 80.00   1.000        73.96%  ##############################
 90.00  21.000        79.40%  ################################
170.00  29.000        85.39%  ##################################
250.00  30.000        86.75%  ###################################
470.00  26.000        86.93%  ###################################

LIKELIEST CAUSES OF DOWNTIME
Part    Why      Mostly holds up  Short   Lost
Lamp    used up  Truck            0.400  9.19%
Belt    used up  Truck            0.162  3.23%
Hose    used up  Truck            0.016  0.32%
Filter  used up  Truck            0.016  0.32%

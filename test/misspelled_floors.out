Availability  80.94%, against 36.93% with no order
Cost          400.00 of 400.00
Weight        24 of 100 kg

ORDER
Part   Packs  Pieces  On hand  Minimum  Failures    Cost      kg
Tire       2       2        0                3.0  200.00  20.000
Brush      2       2        0                1.0  200.00   4.000

AVAILABILITY BY MACHINE
Machine    Count  No order  This order
Truck          1    31.68%      77.59%
Generator      1    63.21%      97.67%

AVAILABILITY AGAINST SPENDING
  Cost      kg  Availability
  0.00   0.000        36.93%  ###############
100.00  10.000        59.18%  ########################
200.00  20.000        75.20%  ##############################
300.00  22.000        79.60%  ################################
400.00  24.000        80.94%  ################################

LIKELIEST CAUSES OF DOWNTIME
Part   Why      Mostly holds up  Short    Lost
Tire   used up  Truck            0.400  18.67%
Brush  used up  Generator        0.028   0.39%

TO CHECK
machines.csv has no column floor_percent. Ignored: "Floor".
Tire is at its cap of 2.

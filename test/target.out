Availability  85.00%, against 36.93% with no order
Target        85.00%
Cost          300.00 of 5,000.00
Weight        30 of 500 kg

ORDER
Part  Packs  Pieces  On hand  Minimum  Failures    Cost      kg
Tire      3       3        0                3.0  300.00  30.000

AVAILABILITY BY MACHINE
Machine    Count  No order  This order
Truck          1    31.68%      89.35%
Generator      1    63.21%      63.21%

AVAILABILITY AGAINST SPENDING
  Cost      kg  Availability
  0.00   0.000        36.93%  ###############
100.00  10.000        59.18%  ########################
200.00  20.000        75.20%  ##############################
300.00  30.000        85.00%  ##################################

LIKELIEST CAUSES OF DOWNTIME
Part   Why      Mostly holds up  Short   Lost
Tire   used up  Truck            0.176  8.87%
Brush  used up  Generator        0.500  6.13%

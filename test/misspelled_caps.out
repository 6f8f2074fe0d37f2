Availability  90.13%, against 36.93% with no order
Cost          400.00 of 400.00
Weight        40 of 100 kg

ORDER
Part  Packs  Pieces  On hand  Minimum  Failures    Cost      kg
Tire      4       4        0                3.0  400.00  40.000

AVAILABILITY BY MACHINE
Machine    Count  No order  This order
Truck          1    31.68%      95.51%
Generator      1    63.21%      63.21%

AVAILABILITY AGAINST SPENDING
  Cost      kg  Availability
  0.00   0.000        36.93%  ###############
100.00  10.000        59.18%  ########################
200.00  20.000        75.20%  ##############################
300.00  30.000        85.00%  ##################################
400.00  40.000        90.13%  ####################################

LIKELIEST CAUSES OF DOWNTIME
Part   Why      Mostly holds up  Short   Lost
Brush  used up  Generator        0.500  6.13%
Tire   used up  Truck            0.070  3.74%

TO CHECK
parts.csv has no column max_packs. Ignored: "max packs", "Supplier".

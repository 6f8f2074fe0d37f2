Availability  91.06%, against 36.93% with no order
Cost          600.00 of 600.00
Weight        36 of 100 kg

ORDER
Part   Packs  Pieces  On hand  Minimum  Failures    Cost      kg
Tire       3       3        0                3.0  300.00  30.000
Brush      3       3        0                1.0  300.00   6.000

AVAILABILITY BY MACHINE
Machine    Count   Floor  No order  This order
Truck          1            31.68%      89.35%
Generator      1  85.00%    63.21%      99.57%

AVAILABILITY AGAINST SPENDING
  Cost      kg  Availability
100.00   2.000        41.34%  #################
200.00  12.000        63.58%  #########################
300.00  22.000        79.60%  ################################
400.00  32.000        89.40%  ####################################
500.00  34.000        90.74%  ####################################
600.00  36.000        91.06%  ####################################

LIKELIEST CAUSES OF DOWNTIME
Part   Why      Mostly holds up  Short   Lost
Tire   used up  Truck            0.176  8.87%
Brush  used up  Generator        0.005  0.07%

TO CHECK
Tire is at its cap of 3.

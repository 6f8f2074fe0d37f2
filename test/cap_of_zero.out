Availability  42.99%, against 36.93% with no order
Cost          300.00 of 300.00
Weight        6 of 100 kg

ORDER
Part   Packs  Pieces  On hand  Minimum  Failures    Cost     kg
Brush      3       3        0                1.0  300.00  6.000

AVAILABILITY BY MACHINE
Machine    Count  No order  This order
Truck          1    31.68%      31.68%
Generator      1    63.21%      99.57%

AVAILABILITY AGAINST SPENDING
  Cost     kg  Availability
  0.00  0.000        36.93%  ###############
100.00  2.000        41.34%  #################
200.00  4.000        42.68%  #################
300.00  6.000        42.99%  #################

LIKELIEST CAUSES OF DOWNTIME
Part   Why      Mostly holds up  Short    Lost
Tire   used up  Truck            1.500  56.94%
Brush  used up  Generator        0.005   0.07%

TO CHECK
Tire is at its cap of 0.

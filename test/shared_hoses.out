Availability  97.43%, against 67.60% with no order
Cost          400.00 of 400.00
Weight        14 of 100 kg

ORDER
Part  Packs  Pieces  On hand  Minimum  Failures    Cost     kg
Hose      2       4        1                4.0  200.00  8.000
Mask      2       8        1        6       0.0  200.00  6.000

AVAILABILITY BY MACHINE
Machine  Count  No order  This order
Truck        2    76.10%      98.22%
Loader       1    61.92%      96.90%

AVAILABILITY AGAINST SPENDING
  Cost      kg  Availability
200.00   6.000        67.60%  ###########################
300.00  10.000        89.01%  ####################################
400.00  14.000        97.43%  #######################################

LIKELIEST CAUSES OF DOWNTIME
Part  Why      Mostly holds up  Short   Lost
Hose  used up  Loader           0.083  2.57%

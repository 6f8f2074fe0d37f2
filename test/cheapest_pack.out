Availability  42.42%, against 36.72% with no order
Target        40.00%
Cost          60.00 of 1,000.00
Weight        20 of 100 kg

ORDER
Part  Packs  Pieces  On hand  Minimum  Failures   Cost      kg
Hose      1       1        0                0.5  60.00  20.000

AVAILABILITY BY MACHINE
Machine  Count  No order  This order
Truck        1    36.72%      42.42%

AVAILABILITY AGAINST SPENDING
 Cost      kg  Availability
 0.00   0.000        36.72%  ###############
60.00  20.000        42.42%  #################

LIKELIEST CAUSES OF DOWNTIME
Part  Why      Mostly holds up  Short    Lost
Belt  used up  Truck            1.000  56.19%
Hose  used up  Truck            0.037   1.39%

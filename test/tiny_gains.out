Availability  100.00%, against 63.21% with no order
Cost          100.00 of 100.00
Weight        10 of 100 kg

ORDER
Part  Packs  Pieces  On hand  Minimum  Failures    Cost      kg
Belt     10      10        0                2.0  100.00  10.000

AVAILABILITY BY MACHINE
Machine  Count  No order  This order
Truck        2    63.21%     100.00%

AVAILABILITY AGAINST SPENDING
  Cost      kg  Availability
  0.00   0.000        63.21%  #########################
 10.00   1.000        83.19%  #################################
 20.00   2.000        93.45%  #####################################
 30.00   3.000        97.80%  #######################################
 40.00   4.000        99.35%  ########################################
 50.00   5.000        99.83%  ########################################
 60.00   6.000        99.96%  ########################################
 70.00   7.000        99.99%  ########################################
 80.00   8.000       100.00%  ########################################
 90.00   9.000       100.00%  ########################################
100.00  10.000       100.00%  ########################################

LIKELIEST CAUSES OF DOWNTIME
No part costs as much as 0.01% of availability.

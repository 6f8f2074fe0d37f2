Availability  87.36%, against 68.11% with no order
Cost          500.00 of 600.00
Weight        23 of 30 kg

ORDER
Part    Packs  Pieces  On hand  Minimum  Failures    Cost      kg
Belt        1       1        0                0.3  200.00  20.000
Filter      1       1        0                0.3  300.00   3.000

AVAILABILITY BY MACHINE
Machine  Count  No order  This order
Truck        1    68.11%      87.36%

AVAILABILITY AGAINST SPENDING
  Cost      kg  Availability
  0.00   0.000        68.11%  ###########################
 50.00  20.000        74.75%  ##############################
 80.00  30.000        75.12%  ##############################
200.00  20.000        76.92%  ###############################
230.00  30.000        83.88%  ##################################
350.00  23.000        84.81%  ##################################
500.00  23.000        87.36%  ###################################

LIKELIEST CAUSES OF DOWNTIME
Part    Why      Mostly holds up  Short   Lost
Hose    used up  Truck            0.100  9.19%
Belt    used up  Truck            0.014  1.15%
Lamp    used up  Truck            0.014  1.15%
Filter  used up  Truck            0.014  1.15%

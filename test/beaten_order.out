Availability  46.00%, against 32.71% with no order
Cost          70.00 of 1,000.00
Weight        30 of 30 kg

ORDER
Part    Packs  Pieces  On hand  Minimum  Failures   Cost      kg
Belt        1       1        0                1.2  10.00   9.000
Filter      3       3        0                4.0  60.00  21.000

AVAILABILITY BY MACHINE
Machine  Count  No order  This order
Truck        4    32.71%      46.00%

AVAILABILITY AGAINST SPENDING
 Cost      kg  Availability
 0.00   0.000        32.71%  #############
10.00  24.000        36.02%  ##############
20.00   7.000        37.86%  ###############
40.00  25.000        41.26%  #################
50.00  23.000        44.03%  ##################
70.00  30.000        46.00%  ##################

LIKELIEST CAUSES OF DOWNTIME
Part    Why      Mostly holds up  Short    Lost
Hose    used up  Truck            1.000  15.34%
Lamp    used up  Truck            1.000  15.34%
Valve   used up  Truck            1.245  15.08%
Filter  used up  Truck            0.381   3.12%
Fuse    used up  Truck            0.200   3.07%
Belt    used up  Truck            0.182   2.05%

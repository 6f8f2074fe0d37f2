Availability  63.02%, against 43.24% with no order
Cost          750.00 of 800.00
Weight        19 of 20 kg

ORDER
Part  Packs  Pieces  On hand  Minimum  Failures    Cost      kg
Belt      2       2        0                0.5  300.00  10.000
Lamp      3       3        0                0.5  450.00   9.000

AVAILABILITY BY MACHINE
Machine  Count  No order  This order
Truck        1    43.24%      63.02%

AVAILABILITY AGAINST SPENDING
  Cost      kg  Availability
  0.00   0.000        43.24%  #################
 30.00  20.000        58.08%  #######################
300.00   8.000        60.10%  ########################
450.00  11.000        61.45%  #########################
600.00  16.000        62.86%  #########################
750.00  19.000        63.02%  #########################

LIKELIEST CAUSES OF DOWNTIME
Part  Why      Mostly holds up  Short    Lost
Hose  used up  Truck            0.500  36.74%
Belt  used up  Truck            0.004   0.22%
Lamp  used up  Truck            0.000   0.02%

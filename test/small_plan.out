Availability  99.39%, against 58.63% with no order
Cost          1,500.00 of 1,500.00
Weight        47 of 100 kg

ORDER
Part  Packs  Pieces  On hand  Minimum  Failures      Cost      kg
Pump      1       1        0                6.0  1,000.00  40.000
Seal      2      10        1                3.9    100.00   1.000
Mask      2       8        1        6       0.0    400.00   6.000

AVAILABILITY BY MACHINE
Machine  Count  No order  This order
Truck        2    58.63%      99.39%

AVAILABILITY AGAINST SPENDING
    Cost      kg  Availability
  400.00   6.000        58.63%  #######################
  500.00   7.000        92.21%  #####################################
  550.00   7.500        92.22%  #####################################
1,500.00  47.000        99.39%  ########################################

LIKELIEST CAUSES OF DOWNTIME
Part  Why        Mostly holds up  Short   Lost
Pump  in repair  Truck            0.013  0.61%

Availability  95.66%, against 77.00% with no order
Cost          150.00 of 150.00
Weight        3 of 100 kg

ORDER
Part  Packs  Pieces  On hand  Minimum  Failures    Cost     kg
Seal      3       3        0                2.6  150.00  3.000

AVAILABILITY BY MACHINE
Machine  Count  No order  This order
Truck        3    77.00%      95.66%

AVAILABILITY AGAINST SPENDING
  Cost     kg  Availability
  0.00  0.000        77.00%  ###############################
 50.00  1.000        87.42%  ###################################
100.00  2.000        93.00%  #####################################
150.00  3.000        95.66%  ######################################

LIKELIEST CAUSES OF DOWNTIME
Part  Why        Mostly holds up  Short   Lost
Pump  used up    Truck            0.147  1.82%
Pump  in repair  Truck            0.147  1.45%
Seal  used up    repairs of Pump  0.105  1.07%

Availability  98.83%, against 81.61% with no order
Cost          200.00 of 200.00
Weight        2 of 100 kg

ORDER
Part  Packs  Pieces  On hand  Minimum  Failures    Cost     kg
Lamp      2       2        0                1.0  200.00  2.000

AVAILABILITY BY MACHINE
Machine  Count  No order  This order
Truck        1    63.21%      97.67%
Mill         1   100.00%     100.00%

AVAILABILITY AGAINST SPENDING
  Cost     kg  Availability
  0.00  0.000        81.61%  #################################
100.00  1.000        94.82%  ######################################
200.00  2.000        98.83%  ########################################

LIKELIEST CAUSES OF DOWNTIME
Part  Why      Mostly holds up  Short   Lost
Lamp  used up  Truck            0.028  1.17%

TO CHECK
Mill has no parts listed, so it counts as always available.
No failure calls for Bulb, so none is ordered.
No failure calls for Rag, so none is ordered.

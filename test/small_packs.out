Availability  44.11%, against 30.56% with no order
Target        44.00%
Cost          122.00 of 1,000.00
Weight        149 of 180 kg

ORDER
Part   Packs  Pieces  On hand  Minimum  Failures   Cost       kg
Belt       1       1        0                0.2  60.00    3.000
Pin        1       1        0                1.0  43.00  102.000
Liner      1       1        0                2.0  19.00   44.000

AVAILABILITY BY MACHINE
Machine  Count   Floor  No order  This order
Truck        2  44.00%    30.56%      44.11%

AVAILABILITY AGAINST SPENDING
  Cost       kg  Availability
122.00  149.000        44.11%  ##################

LIKELIEST CAUSES OF DOWNTIME
Part   Why      Mostly holds up  Short    Lost
Pump   used up  Truck            1.480  43.52%
Liner  used up  Truck            0.446   9.31%
Pin    used up  Truck            0.142   2.91%
Belt   used up  Truck            0.008   0.16%

Availability  93.03%, against 71.43% with no order
Cost          1,200.00 of 5,000.00
Weight        130 of 500 kg

ORDER
Part   Packs  Pieces  On hand  Minimum  Failures    Cost      kg
Tire       1       2        1                4.0  300.00  20.000
Liner      1       1        1                0.5  300.00  50.000
Motor      2       2        0                2.0  600.00  60.000

AVAILABILITY BY MACHINE
Machine  Count  No order  This order
Truck        2    61.92%      86.89%
Mill         1    96.73%      99.61%
Pump         1    65.14%      98.72%

AVAILABILITY AGAINST SPENDING
    Cost       kg  Availability
    0.00    0.000        71.43%  #############################
  300.00   20.000        83.91%  ##################################
  600.00   50.000        90.68%  ####################################
  900.00   80.000        92.31%  #####################################
1,200.00  130.000        93.03%  #####################################

LIKELIEST CAUSES OF DOWNTIME
Part   Why        Mostly holds up  Short   Lost
Tire   used up    Truck            0.381  6.55%
Motor  in repair  Pump             0.015  0.16%
Motor  used up    Pump             0.015  0.16%
Liner  used up    Mill             0.004  0.10%

TO CHECK
Tire is at its cap of 1.
Liner is at its cap of 1.
Motor is at its cap of 2.

Availability  68.06%, against 14.04% with no order
Cost          4,914.00 of 6,000.00
Weight        239 of 240 kg

ORDER
Part    Packs  Pieces  On hand  Minimum  Failures      Cost       kg
Filter     21     210        0              192.4  4,200.00  105.000
Spring      2       2        0                1.6     42.00   38.000
Belt       12      12        0                9.7    672.00   96.000

AVAILABILITY BY MACHINE
Machine  Count   Floor  No order  This order
Truck       10  69.50%     4.74%      69.57%
Crusher      2            60.55%      60.55%

AVAILABILITY AGAINST SPENDING
    Cost       kg  Availability
4,914.00  239.000        68.06%  ###########################

LIKELIEST CAUSES OF DOWNTIME
Part    Why      Mostly holds up  Short    Lost
Pump    used up  Truck            3.740  24.56%
Liner   used up  Crusher          0.845   5.03%
Pin     used up  Crusher          0.259   1.54%
Spring  used up  Truck            0.095   0.51%
Belt    used up  Truck            0.059   0.25%
Filter  used up  Truck            0.021   0.05%

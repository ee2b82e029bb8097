By itself, the shower gives 2.7 L/min at 37.0 °C.
Combinations of 3 other fixtures: 8 settled, 0 unsettled.

With just this running  L/min  change    °C  change
  washer                  0.2    -93%     -       -  dry
  dishwasher              1.4    -48%  37.1    +0.1
  toilet                  2.0    -26%  37.1    +0.1

Of all that settled  L/min  change    °C  change       with
  hottest              1.4    -48%  37.1    +0.1       dishwasher
  coldest              2.7      0%  37.0     0.0       nothing
  weakest              0.0   -100%     -       -  dry  washer, dishwasher

It may scald: its spray stays under 44 °C, but a trickle may not.
It runs dry in 4 combinations, and what trickles out then may be any temperature.
It scalds 0% of the time, and its average swing is 4.21.

Replacing one pipe    cost  steadier  per 100  L/min  hottest  scalds
  service           280.00     93.1%   33.25%    3.4     39.7      0%
  hot-riser         930.00     -1.2%   -0.13%    2.7     37.0      0%  doesn't help

Within 500.00, replace service. That costs 280.00, and is 93.1% steadier.
         swing  L/min  hottest  scalds  weakest    dry
  today   4.21    2.7     37.1      0%      0.0  10.0%
  after   0.29    3.4     39.7      0%      3.3     0%

By itself, the shower gives 4.6 L/min at 36.0 °C.
Combinations of 3 other fixtures: 8 settled, 0 unsettled.

With just this running  L/min  change    °C  change
  basin                   3.2    -30%  18.9   -17.1
  washer                  2.2    -52%   4.0   -32.0
  sink                    2.8    -39%  22.6   -13.4

Of all that settled  L/min  change    °C  change    with
  hottest              4.6      0%  36.0     0.0    nothing
  coldest              2.2    -52%   4.0   -32.0    washer
  weakest              1.5    -67%   4.0   -32.0    washer, sink

No, it won't scald: its spray stays under 44 °C in every combination.
It scalds 0% of the time, and its average swing is 5.15.

Replacing one pipe    cost  steadier  per 100  L/min  hottest  scalds
  cellar            790.00     66.5%    8.42%    5.2     36.0      0%

Within 1000.00, replace cellar. That costs 790.00, and is 66.5% steadier.
         swing  L/min  hottest  scalds  weakest    dry
  today   5.15    4.6     36.0      0%      1.5     0%
  after   1.72    5.2     36.0      0%      0.1  <0.1%
With that done, it may scald: it runs dry in 1 combination, and a trickle may be any temperature.

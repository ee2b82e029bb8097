By itself, the shower gives 5.2 L/min at 41.0 °C.
Combinations of 3 other fixtures: 8 settled, 0 unsettled.

With just this running  L/min  change    °C  change
  dishwasher              3.5    -33%  27.3   -13.7
  sink                    3.2    -38%  30.9   -10.1
  hose                    3.3    -37%  41.9    +0.9

Of all that settled  L/min  change    °C  change    with
  hottest              3.3    -37%  41.9    +0.9    hose
  coldest              1.8    -65%  10.0   -31.0    dishwasher, sink
  weakest              0.6    -88%  10.0   -31.0    dishwasher, sink, hose

No, it won't scald: its spray stays under 44 °C in every combination.
It scalds 0% of the time, and its average swing is 2.68.

Replacing one pipe    cost  steadier  per 100  L/min  hottest  scalds
  hot               420.00     77.8%   18.51%    5.5     41.5      0%

Within 500.00, replace hot. That costs 420.00, and is 77.8% steadier.
         swing  L/min  hottest  scalds  weakest    dry
  today   2.68    5.2     41.9      0%      0.6     0%
  after   0.60    5.5     41.5      0%      0.5  <0.1%
With that done, it may scald: it runs dry in 1 combination, and a trickle may be any temperature.

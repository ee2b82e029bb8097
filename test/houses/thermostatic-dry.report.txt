By itself, the shower gives 6.2 L/min at 38.0 °C.
Combinations of 3 other fixtures: 8 settled, 0 unsettled.

With just this running  L/min  change    °C  change
  toilet                  3.6    -42%  38.0     0.0
  washer                  2.5    -60%  38.0     0.0
  dishwasher              5.7     -8%  38.0     0.0

Of all that settled  L/min  change    °C  change       with
  hottest              6.2      0%  38.0     0.0       nothing
  coldest              6.2      0%  38.0     0.0       nothing
  weakest              0.0   -100%     -       -  dry  toilet, washer

No, it won't scald: its spray stays under 44 °C in every combination.
It runs dry in 2 combinations, but the mixer keeps a trickle from scalding.
It scalds 0% of the time, and its average swing is 1.36.

Replacing one pipe     cost  steadier  per 100  L/min  hottest  scalds
  cold-riser         780.00     81.8%   10.49%    6.4     38.0      0%
  hot-riser          540.00      1.6%    0.30%    6.2     38.0      0%
  service           1800.00      4.9%    0.27%    6.3     38.0      0%

Within 800.00, replace cold-riser. That costs 780.00, and is 81.8% steadier.
         swing  L/min  hottest  scalds  weakest   dry
  today   1.36    6.2     38.0      0%      0.0  1.0%
  after   0.25    6.4     38.0      0%      4.4    0%

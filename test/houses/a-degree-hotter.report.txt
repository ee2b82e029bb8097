By itself, the shower gives 10.0 L/min at 38.0 °C.
Combinations of 3 other fixtures: 8 settled, 0 unsettled.

With just this running  L/min  change    °C  change
  toilet                  9.8     -2%  39.0    +1.0
  dishwasher              9.9     -1%  37.1    -0.9
  hose                    9.6     -4%  38.0     0.0

Of all that settled  L/min  change    °C  change    with
  hottest              9.8     -2%  39.0    +1.0    toilet
  coldest              9.9     -1%  37.1    -0.9    dishwasher
  weakest              9.1     -9%  38.1    +0.1    toilet, dishwasher, hose

No, it won't scald: its spray stays under 44 °C in every combination.
It scalds 0% of the time, and its average swing is 0.21.

Replacing one pipe     cost  steadier  per 100  L/min  hottest  scalds
  cold-riser         780.00     30.1%    3.86%   10.0     38.3      0%
  hot-riser          740.00     26.0%    3.52%   10.0     39.0      0%
  service           2400.00     11.1%    0.46%   10.0     39.0      0%

Within 4000.00, replace cold-riser, hot-riser, service. That costs 3920.00, and is 74.1% steadier.
         swing  L/min  hottest  scalds  weakest  dry
  today   0.21   10.0     39.0      0%      9.1   0%
  after   0.05   10.0     38.3      0%      9.7   0%

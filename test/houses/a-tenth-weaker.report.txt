By itself, the shower gives 10.0 L/min at 38.0 °C.
Combinations of 3 other fixtures: 8 settled, 0 unsettled.

With just this running  L/min  change    °C  change
  toilet                  9.8     -2%  38.9    +0.9
  dishwasher              9.9     -1%  37.3    -0.7
  hose                    9.6     -4%  38.0     0.0

Of all that settled  L/min  change    °C  change    with
  hottest              9.8     -2%  38.9    +0.9    toilet
  coldest              9.9     -1%  37.3    -0.7    dishwasher
  weakest              9.0    -10%  38.2    +0.2    toilet, dishwasher, hose

No, it won't scald: its spray stays under 44 °C in every combination.
It scalds 0% of the time, and its average swing is 0.19.

Replacing one pipe     cost  steadier  per 100  L/min  hottest  scalds
  cold-riser         780.00     29.3%    3.75%   10.0     38.3      0%
  hot-riser          740.00     24.1%    3.26%   10.0     38.9      0%
  service           2400.00     14.1%    0.59%   10.0     38.9      0%

Within 1000.00, replace cold-riser. That costs 780.00, and is 29.3% steadier.
         swing  L/min  hottest  scalds  weakest  dry
  today   0.19   10.0     38.9      0%      9.0   0%
  after   0.13   10.0     38.3      0%      9.0   0%

By itself, the shower gives 6.7 L/min at 38.0 °C.
Combinations of 2 other fixtures: 4 settled, 0 unsettled.

With just this running  L/min  change    °C  change
  toilet                  5.2    -22%  60.0   +22.0  scalds
  dishwasher              5.8    -13%  27.0   -11.0

Of all that settled  L/min  change    °C  change          with
  hottest              5.2    -22%  60.0   +22.0  scalds  toilet
  coldest              5.8    -13%  27.0   -11.0          dishwasher
  weakest              4.1    -39%  60.0   +22.0  scalds  toilet, dishwasher
  likeliest scald      5.2    -22%  60.0   +22.0  scalds  toilet

Yes, it can scald: it reaches 44 °C in 2 combinations.
It scalds 10.0% of the time, and its average swing is 3.55.

Replacing one part     cost  steadier  per 100  L/min  hottest  scalds
  cold-riser         550.00     54.3%    9.88%    6.7     39.4      0%
  hot-riser          800.00     27.8%    3.48%    6.7     60.0   10.0%
  service           2000.00      6.8%    0.34%    7.1     60.0   10.0%
  the mixer          420.00     84.8%   20.20%    6.0     38.0      0%  weakens the shower

Within 1000.00, replace cold-riser. That costs 550.00, and is 54.3% steadier.
         swing  L/min  hottest  scalds  weakest  dry
  today   3.55    6.7     60.0   10.0%      4.1   0%
  after   1.62    6.7     39.4      0%      4.3   0%

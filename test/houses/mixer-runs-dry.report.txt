By itself, the shower gives 8.9 L/min at 38.0 °C.
Combinations of 3 other fixtures: 8 settled, 0 unsettled.

With just this running  L/min  change    °C  change
  toilet                  6.9    -22%  55.1   +17.1  scalds
  washer                  6.4    -28%  60.0   +22.0  scalds
  dishwasher              7.1    -20%  25.7   -12.3

Of all that settled  L/min  change    °C  change          with
  hottest              6.4    -28%  60.0   +22.0  scalds  washer
  coldest              7.1    -20%  25.7   -12.3          dishwasher
  weakest              4.2    -53%  60.0   +22.0  scalds  washer, dishwasher
  likeliest scald      6.4    -28%  60.0   +22.0  scalds  washer

Yes, it can scald: it reaches 44 °C in 5 combinations.
It scalds 16.5% of the time, and its average swing is 5.00.

Replacing one part     cost  steadier  per 100  L/min  hottest  scalds
  the mixer          480.00     68.8%   14.33%    8.9     38.0      0%
  cold-riser         590.00     68.0%   11.53%    8.9     39.2      0%
  hot-riser          610.00     16.8%    2.76%    9.9     60.0   17.2%  scalds more often
  service           1500.00      0.4%    0.03%    8.9     60.0   16.5%  doesn't help

Within 480.00, replace the mixer. That costs 480.00, and is 68.8% steadier.
         swing  L/min  hottest  scalds  weakest   dry
  today   5.00    8.9     60.0   16.5%      4.2    0%
  after   1.56    8.9     38.0      0%      0.0  0.8%

By itself, the shower gives 8.5 L/min at 38.0 °C.
Combinations of 8 other fixtures: 256 settled, 0 unsettled.

With just this running  L/min  change    °C  change
  toilet1                 7.2    -15%  55.7   +17.7  scalds
  basin1                  7.7     -9%  38.8    +0.8
  toilet2                 7.6    -11%  47.7    +9.7  scalds
  basin2                  7.8     -8%  38.2    +0.2
  tub2                    6.5    -24%  38.7    +0.7
  sink                    7.7     -9%  37.8    -0.2
  dishwasher              8.0     -6%  35.1    -2.9
  washer                  7.1    -16%  37.7    -0.3

Of all that settled  L/min  change    °C  change          with
  hottest              6.6    -22%  60.0   +22.0  scalds  toilet1, toilet2
  coldest              4.0    -53%  32.2    -5.8          basin2, tub2, dishwasher, washer
  weakest              2.2    -74%  60.0   +22.0  scalds  toilet1, basin1, toilet2, basin2, tub2, sink, dishwasher, washer
  likeliest scald      7.6    -11%  47.7    +9.7  scalds  toilet2

Yes, it can scald: it reaches 44 °C in 178 combinations.
It scalds 11.7% of the time, and its average swing is 2.43.

Replacing one pipe     cost  steadier  per 100  L/min  hottest  scalds
  cold-bath1         260.00      9.4%    3.61%    8.5     60.0   11.7%
  cold-riser         760.00     16.4%    2.16%    8.5     60.0    5.5%
  cellar             280.00      5.8%    2.08%    8.6     60.0   11.7%
  service           2400.00      7.6%    0.32%    8.6     60.0   11.7%
  hot-bath2          320.00      0.5%    0.16%    8.5     60.0   11.7%  doesn't help
  cold-kitchen       395.00      0.1%    0.03%    8.5     60.0   11.7%  doesn't help
  cold-laundry       440.00      0.1%    0.02%    8.5     60.0   11.7%  doesn't help
  hot-laundry        455.00     -0.2%   -0.04%    8.5     60.0   11.7%  doesn't help
  cold-shower        350.00     -0.5%   -0.14%    8.5     60.0   11.7%  scalds more often
  hot-kitchen        410.00     -0.7%   -0.18%    8.5     60.0   11.7%  doesn't help
  cold-trunk         340.00     -2.0%   -0.60%    8.5     60.0    9.5%  doesn't help
  cold-bath2         305.00     -5.5%   -1.81%    8.5     60.0   11.7%  scalds more often
  hot-riser          730.00    -14.2%   -1.95%    8.5     60.0   11.9%  scalds more often
  heater-feed        150.00     -5.4%   -3.62%    8.5     60.0   11.7%  scalds more often
  hot-shower         350.00    -14.7%   -4.21%    8.6     60.0   11.7%  scalds more often
  hot-bath1          275.00    -14.0%   -5.08%    8.6     60.0   11.7%  scalds more often
  hot-trunk          320.00    -21.7%   -6.79%    8.5     60.0   12.1%  scalds more often

Within 2500.00, replace cold-riser, cold-shower, cold-trunk, heater-feed, hot-shower, hot-trunk. That costs 2270.00, and is 32.6% steadier.
         swing  L/min  hottest  scalds  weakest  dry
  today   2.43    8.5     60.0   11.7%      2.2   0%
  after   1.64    8.7     57.8    4.0%      2.7   0%

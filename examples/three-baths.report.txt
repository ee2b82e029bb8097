By itself, the shower gives 8.5 L/min at 38.0 °C.
Combinations of 12 other fixtures: 4,096 settled, 0 unsettled.

With just this running  L/min  change    °C  change
  toilet1                 7.2    -15%  55.7   +17.7  scalds
  basin1                  7.7     -9%  38.8    +0.8
  toilet2                 7.6    -11%  47.7    +9.7  scalds
  basin2                  7.8     -8%  38.2    +0.2
  tub2                    6.5    -24%  38.7    +0.7
  sink                    7.7     -9%  37.8    -0.2
  dishwasher              8.0     -6%  35.1    -2.9
  washer                  7.1    -16%  37.7    -0.3
  hose                    7.6    -11%  38.0     0.0
  toilet3                 7.7     -9%  46.2    +8.2  scalds
  basin3                  7.9     -7%  38.2    +0.2
  shower3                 7.7     -9%  38.3    +0.3

Of all that settled  L/min  change    °C  change          with
  hottest              6.6    -22%  60.0   +22.0  scalds  toilet1, toilet2
  coldest              2.6    -69%  31.1    -6.9          basin2, tub2, sink, dishwasher, washer, hose
  weakest              1.5    -82%  60.0   +22.0  scalds  toilet1, basin1, toilet2, basin2, tub2, sink, dishwasher, washer, hose
  likeliest scald      7.6    -11%  47.7    +9.7  scalds  toilet2

Yes, it can scald: it reaches 44 °C in 3,245 combinations.
It scalds 15.0% of the time, and its average swing is 3.01.

Replacing one pipe     cost  steadier  per 100  L/min  hottest  scalds
  cold-bath1         260.00      7.4%    2.85%    8.5     60.0   15.0%
  cold-riser         760.00     16.4%    2.16%    8.5     60.0    6.0%
  cold-trunk         340.00      2.2%    0.64%    8.5     60.0    9.6%
  cellar             280.00      5.5%    1.97%    8.6     60.0   15.1%  scalds more often
  service           2400.00      8.3%    0.35%    8.6     60.0   15.1%  scalds more often
  hot-bath2          320.00      0.4%    0.14%    8.5     60.0   15.0%  doesn't help
  hot-bath3          365.00      0.4%    0.11%    8.5     60.0   15.0%  doesn't help
  hot-attic          690.00      0.2%    0.02%    8.5     60.0   15.0%  doesn't help
  cold-laundry       440.00      0.0%    0.00%    8.5     60.0   15.0%  scalds more often
  cold-kitchen       395.00      0.0%   -0.01%    8.5     60.0   15.0%  scalds more often
  hot-laundry        455.00     -0.1%   -0.02%    8.5     60.0   15.0%  doesn't help
  hot-kitchen        410.00     -0.5%   -0.12%    8.5     60.0   15.0%  doesn't help
  cold-shower        350.00     -0.6%   -0.19%    8.5     60.0   15.1%  scalds more often
  cold-attic         690.00     -1.3%   -0.19%    8.5     60.0   15.1%  scalds more often
  garden             220.00     -0.6%   -0.26%    8.5     60.0   15.0%  doesn't help
  cold-bath3         350.00     -1.1%   -0.30%    8.5     60.0   15.1%  scalds more often
  cold-bath2         305.00     -4.4%   -1.43%    8.5     60.0   15.1%  scalds more often
  hot-riser          730.00    -16.8%   -2.30%    8.5     60.0   15.5%  scalds more often
  hot-shower         350.00    -13.5%   -3.85%    8.6     60.0   15.2%  scalds more often
  heater-feed        150.00     -6.5%   -4.35%    8.5     60.0   15.1%  scalds more often
  hot-bath1          275.00    -12.2%   -4.45%    8.6     60.0   15.1%  scalds more often
  hot-trunk          320.00    -23.1%   -7.21%    8.5     60.0   16.0%  scalds more often

Within 3000.00, replace cold-bath1, cold-riser, cold-trunk, cellar, hot-riser, heater-feed, hot-trunk. That costs 2840.00, and is 72.1% steadier.
         swing  L/min  hottest  scalds  weakest  dry
  today   3.01    8.5     60.0   15.0%      1.5   0%
  after   0.84    8.7     44.2   <0.1%      2.7   0%

By itself, the shower gives 8.5 L/min at 38.0 °C.
Combinations of 20 other fixtures: 1,048,576 settled, 0 unsettled.

With just this running  L/min  change    °C  change
  toilet1                 7.2    -15%  55.7   +17.7  scalds
  basin1                  7.7     -9%  38.8    +0.8
  tub1                    6.2    -27%  40.7    +2.7
  toilet2                 7.6    -11%  47.7    +9.7  scalds
  basin2                  7.8     -8%  38.2    +0.2
  tub2                    6.5    -24%  38.7    +0.7
  bidet2                  7.9     -7%  38.1    +0.1
  toilet3                 7.7     -9%  46.2    +8.2  scalds
  basin3                  7.9     -7%  38.2    +0.2
  shower3                 7.7     -9%  38.3    +0.3
  sink                    7.7     -9%  37.8    -0.2
  dishwasher              8.0     -6%  35.1    -2.9
  ice-maker               8.3     -2%  38.7    +0.7
  washer                  7.1    -16%  37.7    -0.3
  laundry-sink            7.6    -11%  37.8    -0.2
  cloak-toilet            7.7     -9%  43.1    +5.1
  cloak-basin             8.0     -6%  37.9    -0.1
  hose                    7.6    -11%  38.0     0.0
  sprinkler               7.9     -7%  38.0     0.0
  patio-tap               7.0    -18%  49.4   +11.4  scalds

Of all that settled  L/min  change    °C  change          with
  hottest              5.1    -40%  60.0   +22.0  scalds  toilet1, tub1
  coldest              0.7    -92%  14.6   -23.4          basin1, basin2, tub2, bidet2, sink, dishwasher, washer, laundry-sink, cloak-basin, hose, sprinkler
  weakest              0.0   -100%     -       -  dry     basin1, tub1, basin2, tub2, sink, dishwasher, washer, laundry-sink, cloak-basin, hose
  likeliest scald      7.6    -11%  47.7    +9.7  scalds  toilet2

Yes, it can scald: it reaches 44 °C in 960,571 combinations.
It runs dry in 42,144 combinations, and what trickles out then may be any temperature.
It scalds 18.3% of the time, and its average swing is 3.80.

Replacing one pipe     cost  steadier  per 100  L/min  hottest  scalds
  cold-trunk         340.00     12.5%    3.67%    8.5     60.0    9.2%
  cold-bath1         260.00      5.8%    2.25%    8.5     60.0   18.0%
  cold-riser         760.00     13.9%    1.83%    8.5     60.0    9.4%
  cellar             280.00      5.7%    2.02%    8.6     60.0   18.3%  scalds more often
  service           2400.00      9.4%    0.39%    8.6     60.0   18.3%  scalds more often
  hot-bath2          320.00      0.4%    0.11%    8.5     60.0   18.2%  doesn't help
  hot-bath3          365.00      0.3%    0.08%    8.5     60.0   18.2%  doesn't help
  hot-attic          690.00      0.1%    0.02%    8.5     60.0   18.2%  doesn't help
  hot-cloak          300.00      0.0%    0.00%    8.5     60.0   18.3%  doesn't help
  cold-laundry       440.00     -0.1%   -0.01%    8.5     60.0   18.3%  scalds more often
  hot-laundry        455.00     -0.1%   -0.02%    8.5     60.0   18.2%  doesn't help
  cold-kitchen       395.00     -0.1%   -0.03%    8.5     60.0   18.3%  scalds more often
  hot-kitchen        410.00     -0.3%   -0.08%    8.5     60.0   18.2%  doesn't help
  cold-attic         690.00     -1.1%   -0.15%    8.5     60.0   18.3%  scalds more often
  patio              240.00     -0.5%   -0.19%    8.5     60.0   18.3%  doesn't help
  cold-shower        350.00     -0.7%   -0.19%    8.5     60.0   18.3%  scalds more often
  cold-bath3         350.00     -0.8%   -0.24%    8.5     60.0   18.3%  scalds more often
  garden             220.00     -0.7%   -0.32%    8.5     60.0   18.3%  scalds more often
  cold-cloak         290.00     -1.7%   -0.57%    8.5     60.0   18.6%  scalds more often
  cold-bath2         305.00     -3.5%   -1.15%    8.5     60.0   18.3%  scalds more often
  hot-riser          730.00    -15.0%   -2.06%    8.5     60.0   18.9%  scalds more often
  hot-shower         350.00    -12.9%   -3.69%    8.6     60.0   20.8%  scalds more often
  hot-bath1          275.00    -12.2%   -4.44%    8.6     60.0   19.3%  scalds more often
  heater-feed        150.00     -6.7%   -4.49%    8.5     60.0   18.4%  scalds more often
  hot-trunk          320.00    -23.1%   -7.23%    8.5     60.0   20.1%  scalds more often

Within 5000.00, replace cold-trunk, cold-bath1, cold-riser, cellar, hot-riser, hot-bath1, heater-feed, hot-trunk. That costs 3115.00, and is 74.7% steadier.
         swing  L/min  hottest  scalds  weakest    dry
  today   3.80    8.5     60.0   18.3%      0.0  <0.1%
  after   0.96    8.8     60.0   <0.1%      0.6     0%

Within 1500.00, replace cold-trunk, cold-bath1, cellar, heater-feed, hot-trunk. That costs 1350.00, and is 42.2% steadier.
         swing  L/min  hottest  scalds  weakest    dry
  today   3.80    8.5     60.0   18.3%      0.0  <0.1%
  after   2.20    8.6     60.0   12.6%      0.1  <0.1%

Replacing one pipe    cost  steadier  per 100  L/min  hottest  scalds
  cold-trunk        340.00     12.5%    3.67%    8.5     60.0    9.2%
  cold-bath1        260.00      5.8%    2.25%    8.5     60.0   18.0%
  cold-riser        760.00     13.9%    1.83%    8.5     60.0    9.4%
  cellar            280.00      5.7%    2.02%    8.6     60.0   18.3%  scalds more often
  cold-shower       350.00     -0.7%   -0.19%    8.5     60.0   18.3%  scalds more often
  hot-riser         730.00    -15.0%   -2.06%    8.5     60.0   18.9%  scalds more often
  hot-shower        350.00    -12.9%   -3.69%    8.6     60.0   20.8%  scalds more often
  hot-bath1         275.00    -12.2%   -4.44%    8.6     60.0   19.3%  scalds more often
  heater-feed       150.00     -6.7%   -4.49%    8.5     60.0   18.4%  scalds more often
  hot-trunk         320.00    -23.1%   -7.23%    8.5     60.0   20.1%  scalds more often

Within 5000.00, replace cold-trunk, cold-bath1, cold-riser, cellar, hot-riser, hot-bath1, heater-feed, hot-trunk. That costs 3115.00, and is 74.7% steadier.
         swing  L/min  hottest  scalds  weakest    dry
  today   3.80    8.5     60.0   18.3%      0.0  <0.1%
  after   0.96    8.8     60.0   <0.1%      0.6     0%

Within 1500.00, replace cold-trunk, cold-bath1, cellar, heater-feed, hot-trunk. That costs 1350.00, and is 42.2% steadier.
         swing  L/min  hottest  scalds  weakest    dry
  today   3.80    8.5     60.0   18.3%      0.0  <0.1%
  after   2.20    8.6     60.0   12.6%      0.1  <0.1%

By itself, the shower gives 6.9 L/min at 38.0 °C.
Combinations of 14 other fixtures: 16,384 settled, 0 unsettled.

With just this running  L/min  change    °C  change
  toilet1                 6.8     -1%  38.6    +0.6
  basin1                  6.6     -4%  35.2    -2.8
  toilet2                 6.8     -1%  38.5    +0.5
  basin2                  6.7     -3%  36.4    -1.6
  tub2                    6.2    -10%  32.5    -5.5
  sink                    6.7     -3%  36.6    -1.4
  dishwasher              6.7     -3%  35.7    -2.3
  washer                  6.5     -6%  35.1    -2.9
  hose                    6.8     -1%  38.0     0.0
  toilet3                 6.8     -1%  38.4    +0.4
  basin3                  6.7     -3%  36.7    -1.3
  shower3                 6.7     -3%  36.5    -1.5
  toilet4                 6.8     -1%  38.3    +0.3
  basin4                  6.8     -1%  37.1    -0.9

Of all that settled  L/min  change    °C  change    with
  hottest              6.1    -12%  41.3    +3.3    toilet1, toilet2, hose, toilet3, toilet4
  coldest              4.0    -42%  10.0   -28.0    basin1, basin2, tub2, sink, dishwasher, washer, basin4
  weakest              2.9    -58%  10.4   -27.6    toilet1, basin1, toilet2, basin2, tub2, sink, dishwasher, washer, hose, toilet3, toilet4, basin4

No, it won't scald: its spray stays under 41.7 °C in every combination.
It scalds 0% of the time, and its average swing is 1.67.

Replacing one pipe    cost  steadier  per 100  L/min  hottest  scalds
  hot-trunk         320.00     40.2%   12.55%    7.0     41.5      0%
  heater-feed       150.00     14.1%    9.40%    6.9     41.4      0%
  hot-kitchen       410.00     -1.1%   -0.26%    6.9     41.3      0%  doesn't help
  hot-bath2         320.00     -0.8%   -0.26%    6.9     41.3      0%  doesn't help
  hot-bath1         275.00     -6.0%   -2.18%    7.1     41.8   <0.1%  scalds hotter

Within 470.00, replace hot-trunk. That costs 320.00, and is 40.2% steadier.
         swing  L/min  hottest  scalds  weakest  dry
  today   1.67    6.9     41.3      0%      2.9   0%
  after   1.00    7.0     41.5      0%      3.6   0%

By itself, the shower gives 10.6 L/min at 37.0 °C.
Combinations of 4 other fixtures: 16 settled, 0 unsettled.

With just this running  L/min  change    °C  change
  washer                  8.4    -21%  19.0   -18.0
  hose                    8.4    -21%  19.0   -18.0
  basin                   8.9    -16%  19.0   -18.0
  tub                     8.4    -21%  19.0   -18.0

Of all that settled  L/min  change    °C  change    with
  hottest             10.6      0%  37.0     0.0    nothing
  coldest              8.4    -21%  19.0   -18.0    washer
  weakest              8.0    -25%  19.0   -18.0    washer, hose, tub

No, it won't scald: its spray stays under 44 °C in every combination.
It scalds 0% of the time, and its average swing is 6.75.

Replacing one pipe    cost  steadier  per 100  L/min  hottest  scalds
  cellar            340.00     13.0%    3.83%   10.9     37.0      0%
  hot-trunk         330.00      0.7%    0.21%   10.9     37.0      0%  doesn't help

Within 1000.00, replace cellar, hot-trunk. That costs 670.00, and is 25.6% steadier.
         swing  L/min  hottest  scalds  weakest  dry
  today   6.75   10.6     37.0      0%      8.0   0%
  after   5.02   11.2     37.0      0%      4.3   0%

By itself, the shower gives 5.7 L/min at 40.0 °C.
Combinations of 1 other fixture: 2 settled, 0 unsettled.

With just this running  L/min  change    °C  change
  basin                   3.3    -42%  37.3    -2.7

Of all that settled  L/min  change    °C  change    with
  hottest              5.7      0%  40.0     0.0    nothing
  coldest              3.3    -42%  37.3    -2.7    basin
  weakest              3.3    -42%  37.3    -2.7    basin

No, it won't scald: its spray stays under 48 °C in every combination.
It scalds 0% of the time, and its average swing is 1.04.

Replacing one pipe    cost  steadier  per 100  L/min  hottest  scalds
  cold              270.00     24.5%    9.09%    6.3     40.0      0%
  hot               495.00     32.1%    6.49%    5.7     40.0      0%
  main              870.00     12.4%    1.43%    6.0     40.0      0%

Within 2000.00, replace cold, hot. That costs 765.00, and is 56.5% steadier.
         swing  L/min  hottest  scalds  weakest  dry
  today   1.04    5.7     40.0      0%      3.3   0%
  after   0.45    6.3     40.0      0%      4.7   0%
Some sets didn't settle, so a better one may have been missed. Try more --passes.

By itself, the shower gives 9.3 L/min at 38.0 °C.
Combinations of 3 other fixtures: 8 settled, 0 unsettled.

With just this running  L/min  change    °C  change
  dishwasher              7.7    -17%  23.4   -14.6
  bath                    6.5    -30%  10.0   -28.0
  hose                    8.1    -13%  38.1    +0.1

Of all that settled  L/min  change    °C  change    with
  hottest              8.1    -13%  38.1    +0.1    hose
  coldest              6.5    -30%  10.0   -28.0    bath
  weakest              5.4    -42%  10.0   -28.0    dishwasher, bath, hose

No, it won't scald: its spray stays under 44 °C in every combination.
It scalds 0% of the time, and its average swing is 2.06.

Replacing one part     cost  steadier  per 100  L/min  hottest  scalds
  hot-riser          610.00     92.7%   15.20%    9.7     38.0      0%
  service           2200.00      2.7%    0.12%    9.4     38.0      0%
  the mixer          590.00     82.3%   13.95%    9.1     38.0      0%  weakens the shower
  mixer              630.00     -0.6%   -0.10%    9.3     38.2      0%  doesn't help

Within 1400.00, replace hot-riser, the mixer. That costs 1200.00, and is 96.0% steadier.
         swing  L/min  hottest  scalds  weakest  dry
  today   2.06    9.3     38.1      0%      5.4   0%
  after   0.08    9.6     38.0      0%      6.8   0%

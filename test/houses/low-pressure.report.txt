By itself, the shower gives 5.7 L/min at 38.0 °C.
Combinations of 7 other fixtures: 128 settled, 0 unsettled.

With just this running  L/min  change    °C  change
  toilet                  4.6    -19%  60.0   +22.0  scalds
  basin                   4.8    -16%  40.7    +2.7
  kitchen-sink            5.0    -12%  39.4    +1.4
  dishwasher              5.3     -7%  35.4    -2.6
  washer                  4.3    -25%  56.7   +18.7  scalds
  guest-toilet            4.8    -16%  47.6    +9.6
  hose                    4.9    -14%  38.0     0.0

Of all that settled  L/min  change    °C  change          with
  hottest              4.6    -19%  60.0   +22.0  scalds  toilet
  coldest              4.4    -23%  35.2    -2.8          dishwasher, hose
  weakest              1.3    -77%  60.0   +22.0  scalds  basin, kitchen-sink, dishwasher, washer, guest-toilet, hose
  likeliest scald      4.6    -19%  60.0   +22.0  scalds  toilet

Yes, it can scald: it reaches 48 °C in 109 combinations.
It scalds 18.3% of the time, and its average swing is 5.38.

Replacing one pipe     cost  steadier  per 100  L/min  hottest  scalds
  cold-trunk         320.00     39.6%   12.39%    5.7     60.0   10.0%
  cold-riser         780.00     23.3%    2.98%    5.7     60.0   10.4%
  cellar             260.00      6.2%    2.37%    5.8     60.0   18.2%
  service           2400.00      4.3%    0.18%    5.8     60.0   18.2%
  shower-cold        350.00     -0.4%   -0.10%    5.7     60.0   18.3%  doesn't help
  toilet-cold        180.00     -0.4%   -0.20%    5.7     60.0   18.3%  doesn't help
  shower-hot         350.00     -2.7%   -0.76%    5.8     60.0   21.2%  scalds more often
  hot-riser          740.00    -10.2%   -1.38%    5.8     60.0   21.2%  scalds more often
  hot-trunk          300.00     -5.5%   -1.84%    5.8     60.0   21.3%  scalds more often

Within 1200.00, replace cold-trunk, cold-riser. That costs 1100.00, and is 66.8% steadier.
         swing  L/min  hottest  scalds  weakest    dry
  today   5.38    5.7     60.0   18.3%      1.3     0%
  after   1.79    5.7     46.5      0%      0.2  <0.1%
With that done, it may scald: it runs dry in 1 combination, and a trickle may be any temperature.

By itself, the shower gives 7.8 L/min at 38.0 °C.
Combinations of 7 other fixtures: 128 settled, 0 unsettled.

With just this running  L/min  change    °C  change
  toilet                  6.3    -19%  59.2   +21.2  scalds
  basin                   6.6    -15%  40.6    +2.6
  kitchen-sink            6.9    -12%  39.3    +1.3
  dishwasher              7.3     -6%  35.6    -2.4
  washer                  6.1    -22%  53.2   +15.2  scalds
  guest-toilet            6.7    -14%  46.5    +8.5  scalds
  hose                    6.8    -13%  38.0     0.0

Of all that settled  L/min  change    °C  change          with
  hottest              5.3    -32%  60.0   +22.0  scalds  toilet, basin
  coldest              6.2    -21%  35.5    -2.5          dishwasher, hose
  weakest              2.4    -69%  60.0   +22.0  scalds  toilet, basin, kitchen-sink, dishwasher, washer, guest-toilet, hose
  likeliest scald      6.3    -19%  59.2   +21.2  scalds  toilet

Yes, it can scald: it reaches 44 °C in 112 combinations.
It scalds 21.3% of the time, and its average swing is 4.97.

Replacing one pipe     cost  steadier  per 100  L/min  hottest  scalds
  cold-trunk         320.00     38.5%   12.04%    7.8     60.0   10.0%
  cold-riser         780.00     25.1%    3.22%    7.8     60.0   20.2%
  cellar             260.00      5.5%    2.12%    7.9     60.0   21.2%
  service           2400.00      3.7%    0.16%    7.9     60.0   21.3%
  shower-cold        350.00     -0.4%   -0.10%    7.8     60.0   21.3%  doesn't help
  toilet-cold        180.00     -1.5%   -0.83%    7.8     60.0   21.3%  doesn't help
  shower-hot         350.00     -3.6%   -1.04%    7.9     60.0   21.3%  doesn't help
  hot-riser          740.00    -11.9%   -1.61%    7.9     60.0   28.8%  scalds more often
  hot-trunk          300.00     -6.9%   -2.31%    7.9     60.0   22.5%  scalds more often

Within 3600.00, replace cold-trunk, cold-riser, service. That costs 3500.00, and is 70.2% steadier.
         swing  L/min  hottest  scalds  weakest  dry
  today   4.97    7.8     60.0   21.3%      2.4   0%
  after   1.48    7.9     41.0      0%      3.3   0%

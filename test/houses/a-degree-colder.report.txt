By itself, the shower gives 10.0 L/min at 38.0 °C.
Combinations of 3 other fixtures: 8 settled, 0 unsettled.

With just this running  L/min  change    °C  change
  toilet                  9.8     -2%  38.9    +0.9
  dishwasher              9.9     -1%  37.0    -1.0
  hose                    9.6     -4%  38.0     0.0

Of all that settled  L/min  change    °C  change    with
  hottest              9.8     -2%  38.9    +0.9    toilet
  coldest              9.9     -1%  37.0    -1.0    dishwasher
  weakest              9.1     -9%  37.8    -0.2    toilet, dishwasher, hose

No, it won't scald: its spray stays under 44 °C in every combination.
It scalds 0% of the time, and its average swing is 0.21.

Replacing one pipe     cost  steadier  per 100  L/min  hottest  scalds
  hot-riser          740.00     32.2%    4.35%   10.0     38.9      0%
  cold-riser         780.00     24.5%    3.14%   10.0     38.2      0%
  service           2400.00     11.0%    0.46%   10.0     38.9      0%

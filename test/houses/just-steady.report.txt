By itself, the shower gives 10.0 L/min at 38.0 °C.
Combinations of 3 other fixtures: 8 settled, 0 unsettled.

With just this running  L/min  change    °C  change
  toilet                  9.8     -2%  38.9    +0.9
  dishwasher              9.9     -1%  37.1    -0.9
  hose                    9.6     -4%  38.0     0.0

Of all that settled  L/min  change    °C  change    with
  hottest              9.8     -2%  38.9    +0.9    toilet
  coldest              9.9     -1%  37.1    -0.9    dishwasher
  weakest              9.1     -9%  38.0     0.0    toilet, dishwasher, hose

No, it won't scald: its spray stays under 44 °C in every combination.
It scalds 0% of the time, and its average swing is 0.19.

The shower is steady already, so no replacements are ranked.

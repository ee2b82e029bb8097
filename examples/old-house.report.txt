By itself, the shower gives 7.8 L/min at 38.0 °C.
Combinations of 7 other fixtures: 128 settled, 0 unsettled.

With just this running  L/min  change    °C  change
  toilet                  6.3    -19%  59.2   +21.2  scalds
  basin                   6.6    -15%  40.6    +2.6
  kitchen-sink            6.9    -12%  39.3    +1.3
  dishwasher              7.3     -6%  35.6    -2.4
  washer                  6.1    -22%  53.2   +15.2  scalds
  guest-toilet            6.7    -14%  46.5    +8.5  scalds
  hose                    6.8    -13%  38.0     0.0

Of all that settled  L/min  change    °C  change          with
  hottest              5.3    -32%  60.0   +22.0  scalds  toilet, basin
  coldest              6.2    -21%  35.5    -2.5          dishwasher, hose
  weakest              2.4    -69%  60.0   +22.0  scalds  toilet, basin, kitchen-sink, dishwasher, washer, guest-toilet, hose
  likeliest scald      6.3    -19%  59.2   +21.2  scalds  toilet

Yes, it can scald: it reaches 44 °C in 112 combinations.
It scalds 21.3% of the time, and its average swing is 4.97.

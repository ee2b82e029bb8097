By itself, the shower gives 5.6 L/min at 40.0 °C.
Combinations of 2 other fixtures: 4 settled, 0 unsettled.

With just this running  L/min  change    °C  change
  washer                  0.2    -96%     -       -  dry
  basin                   3.9    -30%  38.3    -1.7

Of all that settled  L/min  change    °C  change       with
  hottest              5.6      0%  40.0     0.0       nothing
  coldest              3.9    -30%  38.3    -1.7       basin
  weakest              0.2    -96%     -       -  dry  washer

It may scald: its spray stays under 44 °C, but a trickle may not.
It runs dry in 2 combinations, and what trickles out then may be any temperature.
It scalds 0% of the time, and its average swing is 3.63.

To rank replacements, give some pipes new_bore= and cost=.

By itself, the shower gives 5.8 L/min at 38.0 °C.
Combinations of 3 other fixtures: 8 settled, 0 unsettled.

With just this running  L/min  change    °C  change
  tub                     1.4    -76%  10.0   -28.0
  sink                    1.5    -74%  10.0   -28.0
  washer                  2.1    -64%  10.0   -28.0

Of all that settled  L/min  change    °C  change    with
  hottest              5.8      0%  38.0     0.0    nothing
  coldest              1.4    -76%  10.0   -28.0    tub
  weakest              0.6    -90%  10.0   -28.0    tub, sink, washer

No, it won't scald: its spray stays under 44 °C in every combination.
It scalds 0% of the time, and its average swing is 11.85.

Replacing one pipe    cost  steadier  per 100  L/min  hottest  scalds
  heater-feed       600.00     15.3%    2.55%    6.0     38.0      0%  runs dry more often
  main              900.00         -        -      -        -       -  dry by itself, or unsettled

Nothing that helps was found within 1500.00.

By itself, the shower gives 7.5 L/min at 38.0 °C.
Combinations of 0 other fixtures: 1 settled, 0 unsettled.

No, it won't scald: its spray stays under 44 °C in every combination.
It scalds 0% of the time, and its average swing is 0.00.

The shower is steady already, so no replacements are ranked.

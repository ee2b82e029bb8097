By itself, the shower gives 7.8 L/min at 38.0 °C.
Combinations of 7 other fixtures: 0 settled, 128 unsettled.

It may scald: no settled combination reaches 44 °C, but the rest are unknown.

No replacements are ranked until every combination settles.

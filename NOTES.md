# Notes

## Rules that must always hold
1. Every combination of fixtures is counted exactly once, as settled or unsettled.
2. The taps' flows in a settled combination match a plain solver's, within 0.01 L/min.
3. The water that enters a junction equals the water that leaves it.
4. The replacements that I'm told to buy never cost more than my budget.
5. I'm never told to pay for work that leaves the shower less steady, or weaker by itself, or makes it
   scald hotter or more often, or run dry for over 0.1% more of the time, judged on every combination.
   If the shower can scald today, work that includes the new mixer has two allowances. It may leave as
   little as nine tenths of today's L/min, both as shown. And it may add as much dry time as 0.1% plus
   the share of the time for which the shower scalds today.
6. No figure or advice comes from a combination that didn't settle.
7. However few the passes, either the report says that something didn't settle, or the recommendation is
   near the best. With up to ten quotes, that means that no affordable, harmless set is a whole point
   steadier. With more, none is that differs from it by one part added, dropped or swapped. A part is a
   pipe or the mixer, and the mixer's quote counts as one. If I name parts, this is among the sets that
   have them all, and their quotes don't count toward the ten. If I'm then told to buy nothing, the
   named parts are tried by themselves, and with any one more.
8. The weakest spray and the dry spells that I'm shown for recommended work come from every combination
   of the house that I'd describe with that work done. So do all of the figures for work with a new mixer.
9. I'm told "No, it won't scald" only if every combination settled, none scalds, and either none is dry
   or the mixer is thermostatic. If work that I'm told to buy leaves a shower that may scald because it
   runs dry, the advice says so.
10. I'm never told to buy anything for a shower that's steady already.
11. With a thermostatic mixer, every spray that isn't dry is at the set temperature.
12. However many pipes are quoted, adding a mixer's quote never makes my recommendation a whole point
    less steady. That's with the same pipes named, if any. The mixer can't be named until it has a quote,
    and naming it may cost more than a point.
13. If I name parts, any set that I'm told to buy has them all, and I'm never told simply that nothing
    helps.

## Other rules
- The shower runs in every combination, so a house with n other fixtures has 2^n.
- A house has one supply, one heater and one shower. A second shower is a fixture.
- Pipes form a tree: each has one feed, so a ring main or a pumped hot return can't be described.
- Water never runs backward, through a tap or from one side of the mixer to the other.
- The heater loses no pressure and never runs out. To describe one that resists the flow, narrow its feed.
- The shower is set at least 1 °C above the supply, and 1 °C below both the heater and `scald`.
- A number outside these ranges is refused: pressure 0 to 16, length 0.01 to 1000, bore 2 to 200, bends
  0 to 1000, height -100 to 100, flow 0.5 to 200, temperature and busy 0 to 100, and money up to a billion.
- A dry shower's swing is the worst possible. A house whose shower is dry by itself is refused.
- Scalding is judged on the temperature as it's shown, to a tenth. Of two combinations that are equally
  bad to a tenth, the report names the one with fewer fixtures.
- A scald or a dry spell counts however unlikely it is. It decides the verdict, and is never shown as 0%.
- If any combination is unsettled, nothing is ranked.
- If the shower hardly swings, even a gain of 1% "could be just rounding", and then it isn't recommended.
- The mixer comes after the pipes in a tie. Rounding may decide between other parts or sets that are
  equally good, such as two identical lengths in a row.
- The columns `weakest` and `dry` show `-` and "unsettled" if the house's own report would have an
  unsettled combination once the work is done. The warning of a trickle then goes by those that did settle.
- A recommended set's parts are named once each, in the ranking's order. So are my named parts, if I'm
  told to buy nothing.
- A name after `--include` has to match exactly. A wrong one is refused even if nothing would have been
  ranked, and a right one gets no advice for a shower that's steady already or hasn't settled.
- Whether an unsettled set "could have changed the advice" goes by the search's guess at it, which errs
  on the hopeful side. So the warning can come for a set that would just have missed being chosen. A
  cheaper set that's nearly as steady counts too. An unsettled row of the ranking doesn't by itself.

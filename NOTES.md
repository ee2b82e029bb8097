# Notes

## Open questions
- Should advice be allowed to weaken the shower while other taps run? It is, if it's steadier on average.
  The example's plan for 1500 takes the weakest spray from 2.4 to 1.9 L/min, and the report doesn't show
  that. Forbidding it would rule out that example's best pipe.
- Is 0.1% of the time the right allowance for running dry more often? With none, a dry spell in one very
  unlikely combination could rule out a large house's best pipes.
- Should a trickle count as a scald? Under 0.5 L/min it doesn't, so the report can say "No, it won't
  scald", and then warn that what trickles out may be any temperature.
- Is a swing of 0.005 the right place to stop giving advice? A shower that swings by 0.01, which nobody
  could feel, may still be told to spend hundreds.

## Rules that must always hold
1. Every combination of fixtures is counted exactly once, as settled or unsettled.
2. The flows of a settled combination match a plain solver's, within 0.01 L/min.
3. The water that enters a junction equals the water that leaves it.
4. The replacements that I'm told to buy never cost more than my budget.
5. I'm never told to pay for work that leaves the shower less steady, or weaker by itself, or makes it
   scald hotter or more often, or run dry more often, judged on every combination.
6. No figure or advice comes from a combination that didn't settle.
7. With up to ten quotes, no affordable, harmless set is a whole point steadier than the one I'm told
   to buy. With more, none is that differs from it by one pipe added, dropped or swapped.

## Other rules
- The shower runs in every combination, so a house with n other fixtures has 2^n.
- Pipes form a tree: each has one feed, so a ring main or a pumped hot return can't be described.
- A shower with under 0.5 L/min is dry. It has no temperature, so it doesn't count as scalding, and its
  swing is the worst possible. A house whose shower is dry by itself is refused.
- Water never runs backward, through a tap or from one side of the mixer to the other.
- The heater loses no pressure and never runs out. To describe one that resists the flow, narrow its feed.
- Scalding is judged on the temperature as it's shown, to a tenth. Of two combinations that are equally
  bad to a tenth, the report names the one with fewer fixtures.
- If any combination is unsettled, nothing is ranked. Nor is it if the average swing is under 0.005.
- A replacement has to be 1% steadier to count as helping. If the shower hardly swings, even that
  "could be just rounding", and then it isn't recommended.
- A replacement "runs dry more often" if it adds over 0.1% of the time to the shower's dry spells.
- A recommended set's pipes are named once each, in the ranking's order.
- Rounding may decide between pipes or sets that are equally good, such as two identical lengths in a row.
- The shower is set at least 1 °C above the supply, and 1 °C below both the heater and `scald`.
- A house has one supply, one heater, one shower and at most 30 fixtures. A second shower is a fixture.
- A number outside these ranges is refused: pressure 0 to 16, length 0.01 to 1000, bore 2 to 200, bends
  0 to 1000, height -100 to 100, flow 0.5 to 200, temperature and busy 0 to 100, and money up to a billion.

# Notes

## Open questions
- **Does "every combination" include those with the shower off?** They say nothing about the shower, so
  it runs in all of them. A house with n other fixtures has 2^n, from none of them to all.
- **Can pipes form a loop?** The spec doesn't say. Here each pipe has one feed, as in nearly every house,
  so a ring main or a pumped hot return can't be described.
- **What is "steadier"?** Here it's a lower average swing, where each combination counts by how likely
  it is, and losing a tenth of the flow is as bad as a change of one degree. README.md has the details.

## Rules that must always hold
1. Every combination of fixtures is counted exactly once, as settled or unsettled.
2. The flows of a settled combination match a plain solver's, within 0.01 L/min.
3. The water that enters a junction equals the water that leaves it.
4. The replacements that I'm told to buy never cost more than my budget.
5. I'm never told to pay for work that leaves the shower less steady, or makes its worst scald hotter.
6. No figure or advice comes from a combination that didn't settle.

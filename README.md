# Will the Shower Scald

This command tells you which pipes in an old house are worth opening a wall for. You describe the
pipes, the taps and the quotes that you've had. It solves the hot and cold water for every combination
of open taps, and shows how far the shower weakens or heats up. Then it recommends the replacements
that would steady the shower most within your budget, which may include a thermostatic mixer.

## Running it
Build the program, and give it a house and a budget:

    stet build -o tmp/scald
    tmp/scald examples/old-house.txt --budget 1500

[The report](examples/old-house.report.txt) shows what each fixture does to the shower, lists the worst
cases, and says whether it can scald. It then ranks each quoted part by itself, and ends like this:

    Within 1500.00, replace cold-trunk, cold-riser, hot-trunk. That costs 1400.00, and is 73.6% steadier.
             swing  L/min  hottest  scalds  weakest  dry
      today   4.97    7.8     60.0   21.3%      2.4   0%
      after   1.31    7.9     44.1   <0.1%      1.9   0%

With no budget, the report stops at the ranking. With no file, it reads standard input. There are
three more options:
- `--include PART` makes the recommendation include that pipe, or `"the mixer"`. It can be repeated, and
  needs `--budget`. The whole job still has to be affordable, harmless and helpful. If no such job is
  found, the report gives the named parts as the reason, since something may help without them.
- `--running FIXTURE` shows each pipe's flow and lost pressure while that fixture runs, in place of
  the report. It can be repeated.
- `--passes N` limits how long a combination has to settle, which is 100 passes by default. If a set
  of replacements that could have changed the advice didn't settle, the report ends with a warning.

The exit code is 1 after that warning, or if a combination of today's house didn't settle. It's 2 for a
mistake in the input or a failed read or write, and otherwise it's 0.

## Describing a house
Start from [the example](examples/old-house.txt). Each line is one of these, and `#` starts a comment.
List a pipe, or the heater, above whatever it feeds. Settings in brackets may be left out, and are
shown with their defaults.

    supply pressure=BAR [temperature=10]
    pipe NAME from=FEED length=M bore=MM material=KIND [bends=0] [new_bore=MM cost=AMOUNT]
    heater from=PIPE [temperature=60]
    shower cold=PIPE hot=PIPE height=M flow=L/MIN [valve=25] [temperature=38] [scald=44]
        [mixer=ordinary] [new_valve=L/MIN cost=AMOUNT]
    fixture NAME [cold=PIPE] [hot=PIPE] height=M flow=L/MIN [busy=5]

- `from` is `supply`, `heater` or another pipe. Branches and taps are at a pipe's far end.
- `bore` is what's left inside the pipe today. `material` is `copper`, `plastic`, `lead`, `steel` or `rusty`.
- `new_bore` and `cost` are a quote for replacing the pipe with copper. Only quoted parts are ranked.
- A `cost`, like the budget, has at most two decimal places and no mark for thousands. So `2.400` and
  `2,400` are both refused.
- `mixer` is what's there today, `ordinary` or `thermostatic`. `new_valve` and `cost` are a quote for a
  new thermostatic one, whichever kind it replaces, and `new_valve` is its rating, as `valve` is. It's
  ranked as `the mixer`. All of a shower's settings go on one line.
- `height` is that of the spout, above the place where the supply's pressure was measured. The route
  that a pipe takes to get there doesn't change the flow.
- `flow` is the maker's rating at 3 bar. A fixture with both `cold` and `hot` has half on each.
  `valve` is the same rating for each side of the shower's mixer, when it's wide open.
- `busy` is the percentage of a shower's time for which the fixture runs.

## What the figures mean
An ordinary mixer is set with nothing else running, as strong as it will go at its temperature, and is
then left alone. It's set afresh for new pipes. A thermostatic mixer gives the most water that it can at
the set temperature in every combination, and gives nothing if either side has no pressure.

- A combination's *swing* is the change in degrees, plus one for each tenth of the flow that's lost. The
  *average swing* counts each combination by its chance, as if fixtures ran independently.
- *Steadier* is the share of that average which a replacement removes, and a *point* is 1% of it.
  *Per 100* is that share for each 100 spent.
- In the ranking and the advice, *L/min* is what the shower gives by itself, and *weakest* is its least
  flow in any combination. *Scalds* is the share of the time for which it reaches the `scald` limit.
- *Dry* is the share of the time with under 0.5 L/min. Such a trickle isn't counted as a scald, but from
  an ordinary mixer it may be any temperature. So the verdict is then at best "It may scald", and the
  advice warns you if the recommended work would leave that verdict.

Work is only recommended if it's at least 1% steadier and does no harm. It does harm if it weakens the
shower by itself, makes it scald hotter or more often, or leaves it dry for over 0.1% more of the time.
Ending scalds is worth a little flow, though. If the verdict is "Yes, it can scald", work that includes
the new mixer may leave as little as nine tenths of today's L/min. It may also add as much more dry time
as the shower spends scalding today.

Going from the cheapest set of parts to the dearest, a set takes the place of the last one taken only if
it's a whole point steadier. So the recommendation can be just under a point from the best.

A shower is *steady already*, and gets no advice, if its worst cases show changes of no more than 0.9 °C
and 9% of its flow, and the weakest isn't dry. So is one whose average swing is under 0.005.

## Limits
Treat the figures as a comparison of replacements, and not as a promise that a shower is safe.

- **The thermostatic mixer is ideal.** A real one takes a moment to respond, so the spray can still run
  hot or cold just after a tap opens or shuts.
- **The flows are steady ones.** They leave out the cooling of hot pipes and the time that water takes to
  arrive. Friction is within a tenth of the textbook figure at 0.5 to 4 m/s, in bores of 5 mm or more.
  Slow water in a narrower bore can lose several times too much.
- **Advice can make the coldest case colder,** and its table doesn't show that. It can also weaken the
  shower while other taps run, so look at `weakest` and `dry`.
- **Any rise in scalds rules work out,** even one too small to show. So a row can say "scalds more often"
  at 4.0% against 4.0%.
- **Under `--running`, a pipe's flow can be a few hundredths off,** since it's the sum of its taps as
  they're shown. A tap's flow is within 0.01 L/min.
- **With over ten quotes, [the search](src/search.stet) can miss,** and even "Nothing that helps" can be
  a miss. The worst that's been seen was 7 points, in a house that was tuned for it. In
  [drawn houses](slow/misses.stet) with 15 to 30 quotes, 3 budgets in 10,499 missed, by at most 1.9 points.
  With [busy fixtures](slow/busy_misses.stet), 4 in 1,152 missed, by at most 3. More quotes weren't measured.
- **A combination can fail to settle,** and the report then says so. With the default `--passes`, that
  has only been seen where the sizes in a house are extremely uneven.

Each fixture doubles the time. These rough times are all from one machine, with four cores and AVX-512.
With a budget of 5000, [the twenty-fixture example](examples/twenty-fixtures.txt) takes half a second, or
2.5 s with a thermostatic mixer fitted. A house with 30 fixtures, the most, takes 30 s with no quotes.
Two kinds of house are slow to advise, since their likeliest combinations say too little about them:
- **The fixtures are busy.** With every `busy` at 20, that example takes 3 s, or 26 s if a mixer is
  quoted too. With every `busy` at 50, it takes a minute.
- **Most sets add very slightly to the scalds.** The smaller the rise, the more combinations it takes to
  show it. [One such house](test/near_limit.sh), with twenty fixtures, takes 4 s, and others like it
  have taken over twice as long.

## What's proved, and what's only tested
The proofs are about counting combinations and choosing what to buy, in runs that finish.

- **Counting.** Each combination is counted exactly once, as settled or unsettled, for today's house, each
  row of the ranking and the recommendation. Figures come only from those that their solver called settled.
- **Balance.** In each pass of both solvers, the flow into a junction is the single-precision sum of what
  its taps and branches take. In the flows that `--running` works out, that sum is exact.
- **The ranking** has each quoted part once, at its price, with the figures that were worked out for it.
- **The budget.** A recommended set names no part twice, and its quotes add up to its stated cost, which is
  within the budget.
- **Named parts.** A recommended set has every part that you named. If there's nothing to buy, you get the
  plain "Nothing that helps was found" exactly when you named none.
- **No harm.** By its figures, a recommended set is at least 1% steadier and does no harm, as that's defined
  above. Those figures, like its `weakest` and `dry`, come from a count of every combination.
- **The verdict** starts with "No" exactly when every combination settled, none scalds, and either none is
  dry or the mixer is thermostatic. The advice's warning of a trickle is worded exactly when the count
  with the work done has a dry spray and no scald, and the mixer is ordinary.
- **A thermostatic mixer's** sprays are each dry or given the set temperature. Work with a new one is
  solved with a thermostatic mixer of the quoted rating.
- **A mixer's quote** never leaves the recommendation a whole point behind the one for the pipes alone,
  unless you name the mixer. The program compares the two on every such run.
- **A steady shower** gets the line that says so, and nothing to buy.

Two more are proved from steps that rest on floating point, and those steps are only tested:
- **Near the best.** With up to ten quotes besides the named parts, no affordable, harmless set that has
  those parts is a whole point steadier than the recommendation. With more, none is that has one part
  added, dropped or swapped. If such a set didn't settle, then either more passes wouldn't make it a point
  steadier, or the advice is marked as doubtful. This leaves out a gain that could be just rounding. It
  supposes that no set is really better than the search's guess at it, and that each set that
  [the screen](src/screen.stet) rules out without solving it really does harm.
- **No harm by either solver.** A large house's replacements may go to [a quicker solver](src/trust.stet).
  If that finds that work helps and does no harm, so does the first solver, provided that it settles.
  This supposes that their figures are within an allowance for rounding.

Everything else is only tested, by `stet test --thorough --scripts` and the longer checks in slow/:
- Both solvers' settled flows at the taps are within 0.01 L/min of a plain double-precision solver's, in
  random houses with up to 30 fixtures and either kind of mixer. That also checks that a thermostatic
  mixer's flows really mix to the set temperature.
- The chances, the averages and the hottest and coldest cases match a plain count, and so does judging
  whether a spray scalds or is dry. No shower but a steady one is called steady.
- Replacing a part gives the house that you'd describe with the new one, and the advice's figures and its
  warning of a trickle are that house's.
- With up to ten quotes, the recommendation is exactly the one that trying every set gives. The search
  ends, and advice that has no warning is the same as with more passes.
- The recommendation for the pipes alone is what the house gets with no quote for a mixer.
- The file and the command line are read correctly, and your budget reaches the search. The ranking's
  order, the printed report and the exit code are right.

Indexes and sums are checked at run time where they aren't proved, as is that only a part with a quote is
replaced.

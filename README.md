# Will the Shower Scald

Solves a house's hot and cold pipes for every combination of open taps, shows how far the shower
weakens or heats up, and finds which pipes are worth opening a wall for, or whether a thermostatic
mixer would do better.

    stet build -o tmp/scald
    tmp/scald examples/old-house.txt --budget 1500

Here is part of [what that prints](examples/old-house.report.txt):

    With just this running  L/min  change    °C  change
      toilet                  6.3    -19%  59.2   +21.2  scalds
      dishwasher              7.3     -6%  35.6    -2.4

    Replacing one pipe     cost  steadier  per 100  L/min  hottest  scalds
      cold-trunk         320.00     38.5%   12.04%    7.8     60.0   10.0%
      hot-riser          740.00    -11.9%   -1.61%    7.9     60.0   28.8%  scalds more often

    Within 1500.00, replace cold-trunk, cold-riser, hot-trunk. That costs 1400.00, and is 73.6% steadier.
             swing  L/min  hottest  scalds  weakest  dry
      today   4.97    7.8     60.0   21.3%      2.4   0%
      after   1.31    7.9     44.1   <0.1%      1.9   0%

With a quote for a thermostatic mixer, `new_valve=25 cost=500` on the shower's line,
[the advice changes](examples/old-house.mixer.report.txt):

    Within 1500.00, replace the mixer, cold-trunk, cellar. That costs 1080.00, and is 87.1% steadier.
             swing  L/min  hottest  scalds  weakest  dry
      today   4.97    7.8     60.0   21.3%      2.4   0%
      after   0.64    7.9     38.0      0%      2.2   0%

To have a part in the job, name it with `--include`, as the ranking shows it. That can be repeated,
and needs `--budget`. For the mixer, write `--include "the mixer"`.

    tmp/scald examples/old-house.txt --budget 2200 --include shower-cold --include shower-hot

    Within 2200.00, replace cold-trunk, cold-riser, shower-cold, shower-hot, hot-trunk. That costs 2100.00, and is 70.4% steadier.
             swing  L/min  hottest  scalds  weakest  dry
      today   4.97    7.8     60.0   21.3%      2.4   0%
      after   1.47    8.0     45.0   <0.1%      1.9   0%

Those figures are for the whole job, against the house as it is today. The job still has to be within
the budget, do no harm and be 1% steadier. If no such set with the named parts is found, the report
has one of these lines. Something may still help without them.

    Nothing within 1500.00 can include service. That costs 2400.00.
    Nothing that helps and includes shower-cold, shower-hot was found within 1000.00.

To see each pipe's flow and lost pressure in one combination, name the fixtures that run:

    tmp/scald examples/old-house.txt --running toilet --running kitchen-sink

A tap's flow is within 0.01 L/min. A pipe's is the sum of its taps as they're shown, so it can be a few
hundredths off.

With no file, it reads standard input. `--passes N` limits how long a combination has to settle. If a set
of replacements that could have changed the advice didn't settle, the report ends with this line:

    Some sets didn't settle, so a better one may have been missed. Try more --passes.

The exit code is 0, or 1 after that line or if a combination of today's house didn't settle, or 2 for a
mistake in the input or a failed read or write.

## Describing a house
Start from [the example](examples/old-house.txt). Each line is one of these, and `#` starts a comment.
List a pipe, or the heater, above whatever it feeds. Settings in brackets may be left out, and are
shown with their defaults.

    supply pressure=BAR [temperature=10]
    pipe NAME from=FEED length=M bore=MM material=KIND [bends=0] [new_bore=MM cost=AMOUNT]
    heater from=PIPE [temperature=60]
    shower cold=PIPE hot=PIPE height=M flow=L/MIN [valve=25] [temperature=38] [scald=44]
        [mixer=ordinary] [new_valve=L/MIN cost=AMOUNT]
    fixture NAME [cold=PIPE] [hot=PIPE] height=M flow=L/MIN [busy=5]

- `from` is `supply`, `heater` or another pipe. Branches and taps are at a pipe's far end.
- `bore` is what's left inside the pipe today. `material` is `copper`, `plastic`, `lead`, `steel` or `rusty`.
- `new_bore` and `cost` are a quote for replacing the pipe with copper. Only quoted parts are ranked.
- A `cost`, like the budget, has at most two decimal places and no mark for thousands. So `2.400` and
  `2,400` are both refused.
- `mixer` is what's there today, `ordinary` or `thermostatic`. `new_valve` and `cost` are a quote for a
  new thermostatic one, whichever kind it replaces, and `new_valve` is its rating, as `valve` is. It's
  ranked as `the mixer`. All of a shower's settings go on one line.
- `height` is that of the spout, above the place where the supply's pressure was measured. The route
  that a pipe takes to get there doesn't change the flow.
- `flow` is the maker's rating at 3 bar. A fixture with both `cold` and `hot` has half on each.
  `valve` is the same rating for each side of the shower's mixer, when it's wide open.
- `busy` is the percentage of a shower's time for which the fixture runs.

## What the figures mean
An ordinary mixer has no thermostat or pressure balancing. It's set with nothing else running, as strong
as it will go at its temperature, and then left alone. It's set afresh for new pipes.

A thermostatic mixer gives the most water that it can at the set temperature, in every combination. If
either side has no pressure, it gives nothing. This mixer is ideal. A real one takes a moment to
respond, so the spray can still run hot or cold just after a tap opens or shuts.

A combination's *swing* is the change in degrees, plus one for each tenth of the flow that's lost. The
*average swing* counts each combination by its chance, as if fixtures ran independently. *Steadier* is
the share of that average which a replacement removes, and *per 100* is that for each 100 spent.

Recommended work can weaken the shower while other taps run, so look at the last two columns. *Weakest*
is the least flow in any combination. *Dry* is the share of the time with under 0.5 L/min, and is 0% only
if no combination is dry. Such a trickle isn't counted as a scald, but from an ordinary mixer it may be any
temperature, so it rules out "No, it won't scald". From a thermostatic one, it doesn't. If the house
with the recommended work done would get "It may scald" for that reason, this follows the table:

    With that done, it may scald: it runs dry in 1 combination, and a trickle may be any temperature.

Advice can also make the coldest case colder, and the table doesn't show that. Any rise in scalds rules
work out, even one too small to show, so a row can say "scalds more often" at 4.0% against 4.0%.

Ending scalds is worth a little flow. If the verdict is "Yes, it can scald", work that includes the new
mixer may leave as little as nine tenths of today's L/min. It may also add dry time of up to 0.1% plus
the share of the time that scalds today. No other work may weaken the shower by itself, or add over 0.1%.

A shower is *steady already*, and gets no advice, if its worst cases show changes of no more than 0.9 °C
and 9% of its flow, and the weakest isn't dry. So is one whose average swing is under 0.005.

These are steady flows, with friction within a tenth of the textbook figure at 0.5 to 4 m/s, in bores of
5 mm or more. Flow is always taken to be turbulent, so slow water in a narrower bore can lose several
times too much. They leave out the cooling of hot pipes and the time that water takes to arrive. Treat
them as a comparison of replacements, and not as a promise that a shower is safe.

## How the budget is spent
Going from the cheapest harmless set to the dearest, a set takes the place of the one before only if
it's a whole percentage point steadier. So the recommendation can be just under a point from the best.

With up to ten quotes, every affordable set is considered. With more, the search starts from every set
of the 13 parts that matter most, and goes on to those near the best at each price. It ends with each
set that differs from the recommendation by one part added, dropped or swapped. A part is a pipe or the
mixer. If the mixer is quoted, the search is first made without it, and that plan is considered too.

Named parts are in every set, and don't count toward the ten or the 13. If the mixer is named, there's
no search without it.

A set is first solved for just the likeliest combinations. The rest can only add to its swing and its
scalds, so that's usually enough to rule it out. The few sets that the choice could depend on are
solved for every combination, as is each part in the ranking. In a large house, thousands of sets may
scald a little hotter or more often, in combinations that are too unlikely to be among those. So once a
few have, [the screen](src/screen.stet) finds the combinations that show it, and tries them first.

That search can miss. With over ten quotes, even "Nothing that helps" can be a miss, and
[the reviews](REVIEWS.md) saw one of 7 points.

[slow/misses.stet](slow/misses.stet) measures the search against every affordable set,
in [drawn houses](test/drawn.stet) with two to four bathrooms and about 93% of their pipes quoted. It
tries each multiple of 250, and each budget that just pays for a better set. A *miss* is a
recommendation that's a whole point or more short of the best set.

| Quotes | Houses | Highest budget | Budgets tried | Misses | Most points short |
|-|-|-|-|-|-|
| 15 to 20 | 144 | every pipe | 8,334 | 1 | 1.9 |
| 21 and 22 | 16 | every pipe | 1,201 | 2 | 1.1 |
| 23 to 30 | 24 | 2,600 to 5,400 | 964 | 0 | under 1 |

Every other recommendation was as steady as the one that trying every set gives. In the last row,
budgets stop where four million sets are affordable, so higher ones weren't measured. Nor were houses
with over 30 quotes, where the search may skip more.

[slow/mixer_misses.stet](slow/mixer_misses.stet) does the same with a mixer among the quotes, rated at
8 to 30 L/min. A quarter of its houses have a thermostatic mixer already, and a quarter can't scald.

| Quotes, with the mixer's | Houses | Highest budget | Budgets tried | Misses | Most points short |
|-|-|-|-|-|-|
| 11 to 20 | 240 | every part | 15,545 | 1 | 1.05 |
| 21 and 22 | 16 | every part | 1,353 | 0 | under 1 |

Three more recommendations weren't the one that trying every set gives, but were within a point of the
best. A mixer among more than 22 quotes wasn't measured, nor one in a house with busy fixtures.

[slow/named_misses.stet](slow/named_misses.stet) names one to four parts at random, and measures the
search against every set that has them. A third of its houses have a mixer quoted, and half of those
name it. More than 21 other quotes weren't measured.

| Quotes, besides the named | Houses | Highest budget | Budgets tried | Misses | Most points short |
|-|-|-|-|-|-|
| 11 to 21 | 240 | every part | 13,056 | 0 | under 1 |

The search misses more often if the fixtures run much of the time, since the likeliest combinations then cover
little of it. With twelve quotes and every `busy` at 20 to 90,
[slow/busy_misses.stet](slow/busy_misses.stet) finds 4 misses in 1,152 budgets, and none over 3 points.
With two more quotes whose pipes are named, it finds 2 in as many.

## Speed
Each SIMD lane balances one combination by Newton's method, on every core. Each fixture doubles the
time. These were measured on four cores with AVX-512. AVX2 takes about 1.6 times as long.

| Fixtures | Combinations | No quotes | Nine quotes and a budget of 5000 | 19 to 31 quotes and the same |
|-|-|-|-|-|
| 12 | 4,096 | | under 0.01 s | 0.01 s |
| 16 | 65,536 | | 0.02 s | 0.05 s |
| 20 | 1,048,576 | 0.04 s | 0.3 s | 0.8 s |
| 24 | 16,777,216 | 0.8 s | 4.5 s | 15 s |
| 30, the most | 1,073,741,824 | 52 s | | |

[The twenty-fixture example](examples/twenty-fixtures.txt) takes 0.6 s and 6 MB with its 25 quotes, and
0.3 s with ten of them. Most of that is the ranking, so the budget makes little difference.
[The three-bathroom example](examples/three-baths.txt), with 22 quotes, takes about 0.02 s. Cut into
110 quoted pipes, it takes 2.5 s and 60 MB. Busy fixtures make the search slower: with every `busy` at
20, the twenty-fixture example takes 6 s, and at 50 it takes over two minutes.

Here is the twenty-fixture example with a mixer, and all 25 of its pipes quoted. These were measured on
four quicker cores, so compare them with the first row.

| Mixer | No budget | A budget of 5000 | The same, with every `busy` at 20 |
|-|-|-|-|
| Ordinary, with no quote | 0.2 s | 0.3 s | 1.9 s |
| Quoted, as `new_valve=25 cost=500` | 0.2 s | 0.4 s | 23 s |
| Fitted, as `mixer=thermostatic` | 0.7 s | 1.8 s | 5.4 s |

A budget that covers every part takes about 3 s if the mixer is fitted, or is quoted for a shower that
can't scald. Thirty fixtures, with just the mixer quoted and a budget that buys it, take 100 s.

A shower that's near a limit on harm takes longer. These are on those quicker cores, with a budget of 5000,
and [test/near_limit.sh](test/near_limit.sh) has the houses.

| House | 20 fixtures | More |
|-|-|-|
| It stays just under its scald limit | 1 s | 11 s with 24 |
| One toilet causes nearly all of its scalds | 3 s, or up to 7 s in houses like it | 7 s with 22 |

Two kinds of house stay slow, since the likeliest combinations say too little about them:
- **Busy fixtures.** With every `busy` at 20, those two houses take 4 s and 20 s. With each `busy`
  doubled, other twenty-fixture houses have taken up to 23 s.
- **Most sets add to the scalds by under a millionth of today's.** Those are the houses that take 7 s. Any
  rise rules work out, and the smaller it is, the more combinations it takes to show it.

Naming parts makes little difference. In 200 runs with up to 20 parts named at random, the twenty-fixture
example took at most 0.3 s on those cores. In 280 with a mixer or another `scald`, it took at most 5 s.

There are two solvers. [The first](src/solver.stet) works out how the shower behaves today.
[The quick one](src/quick_solver.stet) sizes up sets, and from 14 fixtures on it also solves the
replacements, in about a third of the time. Their last bits differ, so a replacement goes back to the
first if rounding looks able to change a printed digit or the ranking's order. One that seems worth
paying for also goes back, unless it still would be with about 200 times that rounding against it. So
does one that the quick solver hasn't settled in a quarter of `--passes`. The recommended set's `weakest`
and `dry` always come from the first solver, which adds the time under "No quotes" to the times above
that have a budget. So do all of the figures for a thermostatic mixer, whether it's fitted or quoted.

## What's proved, and what's only tested
The proofs are about counting combinations and choosing what to buy, in runs that finish. The steps on
either side are only tested: reading the file and the command line, handing your budget to the search,
putting new pipes into the house, working out the figures from the flows, and printing them.

Proved:
- **Counting.** Each combination is counted exactly once, as settled or unsettled. That holds for the
  house as it is, each row of the ranking and the recommendation, whichever solver is used.
- **Settling.** The worst cases, the averages, the ranking and the recommendation use only combinations
  that their solver called settled. That those flows are accurate is only tested.
- **Balance.** In each pass of both solvers, the flow into a junction is the single-precision sum of what
  its open taps and branches take. In the flows that `--running` works out, each pipe carries exactly
  what its taps and branches take.
- **The ranking** has each quoted part once, at its price, with the figures that were worked out for that
  part. All of those parts reach the search.
- **The budget.** A recommended set names no part twice. Its quotes add up to its stated cost, and
  that's within the budget.
- **Named parts.** A recommended set has every part that was named with `--include`. The line that
  says there's nothing to buy is the plain "Nothing that helps was found" exactly when none was named.
  The parts and the cost that it gives otherwise are only tested.
- **No harm.** By its figures, a recommended set is at least 1% steadier, doesn't weaken the shower when
  it runs by itself, and doesn't make it scald hotter or more often. Nor does it add over 0.1% of dry time.
  Only a set that includes the mixer gets the two allowances above, and only if the shower scalds today.
  Those figures come from solving every combination, and never from a guess.
  The shower may still be weaker than today while other taps run. If it then runs dry, a verdict of
  "No, it won't scald" can become "It may scald".
- **The warning of a trickle** is given exactly when the count with that work done has a dry spray and
  no scald, and the mixer is ordinary. That it's printed, for the right mixer and with the right number, is
  only tested.
- **The cost in flow.** The recommended set's `weakest` and `dry` come from a count of every combination,
  and are left out unless all settled. That count has the least of their flows, and the number that are
  dry. That it's made with the recommended work done is only tested.
- **The verdict** starts with "No" exactly when every combination settled, none scalds, and either none is
  dry or the mixer is thermostatic. Judging whether a spray scalds or is dry is only tested.
- **The set temperature.** With a thermostatic mixer, every spray is dry or is given the set temperature.
  That its cold and hot flows really mix to that temperature is only tested, against the plain solver.
- **Work with a new mixer,** in its row or in a recommendation, goes to the first solver, with a
  thermostatic mixer of the quoted rating. That its figures match that house's own report is only tested.
- **A mixer's quote** never leaves the recommendation a whole point less steady than the best that the
  search finds among the pipes alone, unless you name the mixer. The program compares the two on every
  such run. That the second is what the house gets with no such quote is only tested.
- **A steady shower** gets the line that says so, and nothing to buy. Finding its hottest and coldest
  cases is only tested, and so is that no other shower gets that line.

Two more are proved from a step that rests on floating point, and that step is only tested:
- **Near the best.** With up to ten quotes, no affordable, harmless set is a whole point steadier than the
  recommendation. With more, none is that has one part added, dropped or swapped. This supposes that no
  set is really better than the guess that the search made at it, and that each one that the screen rules
  out really does harm.
  - If you name parts, it's among the sets that have them, and their quotes don't count toward the ten.
    If nothing is then recommended, they aren't worth buying by themselves, or with any one more.
  - It leaves out a set whose gain could be just rounding.
  - If one of the sets that it covers didn't settle, then either it wouldn't be a point steadier with more
    passes, or the advice is marked as doubtful. Printing the warning for that, and the exit code, are only
    tested. So is that unmarked advice is the same as with more passes, and that ordinary houses get no mark.
- **No harm by the first solver.** If the quick solver finds that a row or a recommended set helps and does
  no harm, so does the first, provided that it settles too. This supposes that their figures are within
  the allowance for rounding.

The tests check those two steps in the very words that the proofs use, in houses of up to 15 fixtures.
[slow/large_plans.stet](slow/large_plans.stet) checks guesses in 1,500 houses of up to 20, and the
allowance in 9,000, a third of them with extreme sizes. It also sets 240 plans in houses of 14 or 15
fixtures beside their rivals. It checks as many guesses again, and 120 more plans, with a mixer quoted.
The screen is also tested by itself, in 1,200 houses of up to eight fixtures.

Only tested:
- Both solvers' settled flows, at the taps, are within 0.01 L/min of a plain double-precision solver's.
  That's tested on random houses with up to 30 fixtures, and with up to six at the limits of the file's
  numbers, with both kinds of mixer. It covers what the proofs take as given: that merging the pipes gives
  the right network, and that a lane opens the taps, and has the new parts, that it was told to.
- Each combination's chance, and the sums. The worst cases, the dry spells and the average swing match a
  plain count.
- Replacing a pipe gives the house that you'd describe with the new one, and a pipe that's said to help
  does so by the plain solver too.
- With up to ten quotes, the recommendation is exactly the one that trying every set gives. A dearer set
  has to gain a whole point on the last one taken, so a cheaper one may still be nearly as steady. With
  more quotes, it's within a point of the best, but for the misses above. The same goes for the sets that
  have the named parts. That the search ends is only tested too.
- The friction formulas, the file's reader, the order of the ranking and the report, which includes
  adding up the taps on one pipe for `--running`.
- The quick solver nearly always leads to the same report as the first. Even in houses of ordinary
  sizes, up to about one report in 1,000 differs: in a last digit, or in the order of rows that show
  0.00%. No recommendation has been seen to differ, but for a choice among identical lengths.

A combination can fail to settle. The report says so for the house as it is, for a row of the ranking, and
for a set that could have changed the advice. With the default `--passes`, that has only been seen where
the sizes in a house are extremely uneven, since the lanes have single precision.
[slow/settling.stet](slow/settling.stet) finds none in 4,000 ordinary houses of 20 fixtures with each kind
of mixer. Indexes and sums are checked at run time where they aren't proved, as is that only a part with a
quote is replaced.

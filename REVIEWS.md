# Reviews

## 2027-01-09, of 389302b
Two bugs were found. Neither is particular to `--include`, and neither gives harmful advice.

### What was tried
- 11,940 recommendations in small random houses, with up to three parts named, against a separate
  double-precision solver that tries every set. Eleven differed, by about a tenth of a point or at the
  edge of a rule's 1% or whole point.
- 8,500 with up to 17 other quotes, against searches of ten quotes at a time that cover every set. No miss.
- 3,300 houses of 14 to 17 fixtures. The `after` row matched the report on the house with that work done.
- 59,000 houses with numbers at the limits. No panic, and no named part left out.
- 1,400 variations of the twenty-fixture example, for time. See bug 1.
- Wrong, empty and odd names, a budget a cent short, CRLF, a folder, a full disk, and a report as input.

### Bug 1: a budget takes minutes in a house where one toilet causes nearly all of the scalds
This is the twenty-fixture example with six of its main pipes done, a toilet on the shower's own narrow
cold pipe, which has no quote, and two more taps. It has 18 quotes, and no `busy` over 15.

    sed -E \
      -e '/^pipe (service|cold-trunk|cold-riser|cold-bath1|hot-riser|hot-bath1) /s/bore=.*(bends=.) new_(bore=[0-9]+).*/\2 material=copper \1/' \
      -e '/^pipe cold-shower/s/bore=10(.*) new_bore.*/bore=8\1/' \
      -e '/^fixture toilet1/s/cold-bath1/cold-shower/; s/pressure=3.5/pressure=4/' \
      examples/twenty-fixtures.txt > tmp/20.txt
    cp tmp/20.txt tmp/22.txt
    echo 'fixture tap-a cold=garden height=0.5 flow=10 busy=2' >> tmp/22.txt
    echo 'fixture tap-b cold=patio height=0.5 flow=10 busy=2' >> tmp/22.txt
    tmp/main tmp/22.txt --budget 5000

- **Right:** a few seconds. README.md gives 0.8 s for 20 fixtures and 15 s for 24, with more quotes than
  these, and warns only of busy fixtures and mixers. Without `--budget`, this house takes 0.8 s.
- **Seen:** 136 s on four cores. tmp/20.txt takes 34 to 48 s, and 39 s with `--include cold-bath2`.
  Of 135 twenty-fixture houses of this kind, 20 took over 10 s.

### Bug 2: with few `--passes`, a far better set is passed over without warning

    supply pressure=4.5
    pipe main from=supply length=16.1 bore=12.6 material=rusty bends=4 new_bore=25 cost=870
    pipe cold from=main length=6.4 bore=8.3 material=steel bends=1 new_bore=20 cost=270
    heater from=cold
    pipe hot from=heater length=5.5 bore=20.1 material=rusty bends=4 new_bore=25 cost=495
    pipe spur from=cold length=5.7 bore=10.4 material=rusty
    shower cold=cold hot=hot height=7.4 flow=6 valve=35 temperature=40 scald=48
    fixture basin cold=spur hot=hot height=1.2 flow=9.3 busy=15

Run it with `--budget 2000 --passes 6`.

- **Right:** all three pipes, for 1635.00 and 89.6% steadier, as without `--passes`. That's rule 7. Or
  else a warning that a set didn't settle, since README.md gives exit code 1 for an unsettled combination.
- **Seen:** "replace cold, hot. That costs 765.00, and is 56.5% steadier", which is 33 points short.
  It shows "0 unsettled", every row has figures, and the exit code is 0. With all three pipes named by
  `--include`, it says "Nothing that helps was found within 2000.00."

That happened in 19 runs on 8,000 small houses with 3 to 7 passes. It wasn't seen with the default.

### For the owner to decide
Each of these follows the rules as they're written, but could hurt a user.

1. **Should advice be allowed to turn "No, it won't scald" into "It may scald"?** With `--budget 500`,
   this house gets "No" and is told to replace `hot`. With that done, its report says "It may scald". The
   only hint in the advice is `<0.1%` under `dry`, beside `0%` under `scalds`.

       supply pressure=2.4
       pipe main from=supply length=11.8 bore=13.9 material=rusty bends=4
       heater from=main temperature=50
       pipe hot from=heater length=7.7 bore=10.7 material=rusty bends=1 new_bore=20 cost=420
       pipe cold from=main length=1.1 bore=8.3 material=copper bends=2
       pipe spur from=main length=4.5 bore=11.4 material=plastic bends=9
       shower cold=cold hot=hot height=7.1 flow=8 temperature=41
       fixture dishwasher hot=hot height=0.3 flow=8.9 busy=10
       fixture sink cold=main hot=hot height=0.4 flow=13.5
       fixture hose cold=spur height=-0.1 flow=19.3

2. **Should "Nothing that helps was found" give its reason?** The old house gets that line for
   `--budget 2000 --include service`, where the named pipe costs 2400, though 1400 would make it 73.6%
   steadier. It also gets it for `--budget 350 --include shower-cold`. Both are open in NOTES.md.
3. **Should a rise in scalds that's too small to show rule out a large gain?** In tmp/20.txt above,
   `hot-trunk` costs 320 and is 38.2% steadier, but "scalds more often", at 4.0% against 4.0%. The advice
   is to pay 1010 for 8.5%, and 730 of that is for two pipes that each make the swing worse by themselves.
4. **Should a dearer set have to be a point ahead of every cheaper one?** It's compared only with the
   last one taken. With `--budget 1500`, this house is told to pay 1440 for 79.7%, though leaving out
   `trunk` costs 830 and gives 79.3%.

       supply pressure=4 temperature=15
       pipe main from=supply length=17.1 bore=22.9 material=copper bends=2 new_bore=25 cost=445
       pipe trunk from=main length=5.7 bore=22.5 material=lead bends=2 new_bore=25 cost=610
       heater from=trunk temperature=65
       pipe hot from=heater length=5.5 bore=21.5 material=copper new_bore=25 cost=215
       pipe cold from=trunk length=5.4 bore=17.5 material=rusty new_bore=20 cost=385
       shower cold=cold hot=hot height=5.2 flow=9.5 temperature=37 scald=43
       fixture sink cold=trunk height=0.3 flow=11.3 busy=3
       fixture toilet cold=cold height=4.5 flow=14.1 busy=10

5. **Should a shower that can scald ever be "steady already"?** With every `busy` at 0 or 0.005, the old
   house gets "Yes, it can scald", reaching 60 °C, and then that line and no advice.
6. **Should `cost=2.400` be refused, as `cost=2,400` is?** It's read as 2.40, so the old house is told
   that 4800 of work "costs 2402.40", within a budget of 3000. The ranking does show 2.40.

## 2027-01-09, a second review, of 88bcadc
The code is as it was above, so those bugs and questions stand. Two more bugs were found. One is slow
and one is slight, and neither gives harmful advice.

### What was tried
- 20,400 reports, figure by figure, against a new double-precision solver: the tables, the counts, the
  ranking and `--running`. They had up to 15 fixtures, either mixer, gravity feeds, high taps, identical
  pipes and `busy` at 0 or 100. Today's house always settled. Only bug 4 was more than a slight difference.
- 9,900 recommendations in such houses, against every set. None did harm. Two were over a point short, by
  1.1 and 1.6, where the average swing was under 0.07.
- `--running` in 42,700 houses of up to 30 fixtures, with sizes at the limits. All settled, and every tap
  was within 0.01 L/min.
- 5,300 houses with about 12 to 26 quotes, each with every pipe named in turn, to see whether
  `--include` beats the plain search. It did by over 1.5 points in one. See question 8.
- 2,100 houses for time, many with a mixer fitted or quoted, and up to 110 quotes. See bug 3.
- Fixtures in another order, one core against four, the friction against Colebrook's formula, a file cut
  at every byte, a file twice over, links, pipes, closed streams, and odd numbers, spaces and names.

### Bug 3: a budget takes minutes if the shower stays just under its scald limit
This is the twenty-fixture example at 1.5 bar, with a larger head and eight cold pipes done. Its hottest
is 43.7 °C. It has 16 quotes, no mixer and no `busy` over 15. Unlike bug 1's house, it never scalds.

    sed -E \
      -e '/^pipe (service|cellar|cold-(trunk|riser|bath[12]|shower|attic)) /s/bore=.*(bends=.) new_(bore=[0-9]+).*/\2 material=copper \1/' \
      -e '/^pipe hot-riser/s/ new_bore.*//; s/pressure=3.5/pressure=1.5/; s/flow=9.5/flow=15/' \
      examples/twenty-fixtures.txt > tmp/20.txt
    cp tmp/20.txt tmp/24.txt
    for i in 1 2 3 4; do echo "fixture tap$i hot=hot-kitchen height=1 flow=5 busy=2"; done >> tmp/24.txt
    tmp/main tmp/24.txt --budget 5000

- **Right:** seconds. README.md gives 0.8 s for 20 fixtures and 15 s for 24, with more quotes than these.
  Without `--budget`, tmp/24.txt takes 3 s. The unchanged example takes 0.3 s with this budget.
- **Seen:** 204 to 221 s on four cores, and 17 to 38 s for tmp/20.txt. The advice is then one pipe, for 150.

### Bug 4: `--running` shows a pipe's flow further off than rule 2 allows

    tmp/main examples/twenty-fixtures.txt --running basin1 --running tub2 --running toilet3 \
      --running shower3 --running dishwasher --running washer

- **Right:** 30.72 or 30.73 L/min in `service`. The plain answer is 30.726, and rule 2 allows 0.01.
- **Seen:** 30.76. That pipe was over 0.01 out in 933 of 4,000 such runs, and in 20 of the old house's
  127. This was the worst seen. The taps' own figures are right, and no advice depends on this.

### For the owner to decide
7. **Should advice show how much colder the shower will get?** With `--budget 1200`, the old house is told
   to replace `cold-trunk` and `cold-riser`. The basin then takes the shower to 31.9 °C, where today it's
   40.6, and the coldest case falls from 35.5 to 26.1. The advice shows the hottest and the weakest, but
   not the coldest. In 15 of 6,000 small houses, advice lowered the coldest by over 10 °C.
8. **Is it acceptable to be told that nothing helps, when the search has only missed it?** This house has
   19 quotes, and `--budget 1000` gives "Nothing that helps was found". Adding `--include hot-bath2` finds
   a harmless set for 965 that's 4.2% steadier. A house tuned from it was 7.0 points short. Rule 7 allows
   that, but the largest miss in README.md is 1.9 points, or 3 with busy fixtures.

       sed -E -e '/^pipe cold-riser/s/bore=.*/bore=20 material=copper bends=3/' \
         -e '/^pipe (cold-laundry|hot-trunk)/s/ new_bore.*//' \
         -e 's/pressure=3.5/pressure=1.5/; s/flow=9.5/flow=7/' examples/three-baths.txt > tmp/low.txt

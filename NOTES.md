# Notes

## Rules that must always hold

1. No vote is counted twice when reports overlap. A place's votes are added on top of its area's total
   only if that total doesn't cover it, and then exactly once.
2. Nobody's total falls without a correction, confirmed by a read-back and a second, different key,
   whichever places are named.
3. A held report never reaches the results file.
4. A lead is called unassailable only when it exceeds every possible outstanding vote, including those
   at places that a final total leaves out.
5. No place or area has more votes on the air than it has voters.
6. A call that the clerk was told is saved is never lost, whatever other clerks are doing.
7. A correction never changes an area's own total if it's the desk's mistake at a place, or is older
   than that total.
8. After a place withdraws figures, no newer report from its area that covers it airs until a clerk
   releases one, or discards the correction.
9. Every call has its read-back, and names the places that that showed.
10. `=` never sends a call, and never adds votes in an addition, however the call was held or amended.
    Its figures have the same checks as typed ones, except in the check for a running total.
11. While a caller has a held call, no later call of theirs that's marked final airs without a release.
    A call that's amended into a final count waits behind every other held call of its caller's.
12. A night that an earlier release saved opens with the same results, even where a correction came off
    a newer area total.

## Other rules

These are the ones that neither SPEC.md nor README.md gives.

**Reports**

- An area can't send an addition, and an addition can't be final.
- A figure has at most nine digits, and an area has under a billion voters. A blank isn't a zero.
- An area's names replace its previous total's when its report airs. Naming every place covers no more
  than naming none.
- A correction reopens a final count, unless it's marked final too.
- A `w` that changes a place's count at all, even just by marking it final, reopens an older area total
  that covers the place. That total keeps its names.
- A place's `w` is refused, on the form or at its release, if another clerk has changed what it would do
  to its area's total and this screen hasn't shown that yet. Nothing is saved, and it can be given again.
- An area's report is judged by the places that it covers alone: their voters, final counts, sum and
  expected figures. No report can air that would give those places more votes than their voters and
  final counts allow, whatever room the area's other places have.
- An area's running total can't air if it's below the area's last total for anyone, even if it covers
  fewer places. If either names places, the doubt about a fall says to check them, or take a correction.
- A tie for first place has no leader, even when no votes remain.

**Doubts that a release can waive**

- A report of 50 votes or more looks swapped if a gap of 10 points between two candidates has become one
  of 10 points the other way. That goes by the caller's earlier figures, or else the expected ones. A
  correction goes by the expected ones alone, apart from any pair that's already reversed on the air. An
  area's earlier total only counts for either if it covered the same places.
- An addition looks like a running total if it adds something, and is at least the caller's total so far
  for every candidate, with each `=` row counted as the figure so far. A repeat isn't asked this too.
- An area's total is doubted if it's below its covered places' sum for any candidate.
- An area's running total that names none still stops naming a place. Its doubt gives the first such place.
- A final count's doubt about its caller's held calls names the last in the list.
- An area's report is doubted for a `w` that's still held, as well as for one on the air.

**Held calls**

- A held call never goes on the air by itself, even if its doubts have gone. An amended one keeps its
  number and is checked afresh, and a correction asks for `w` or `m` again.
- An amended call counts as newer than every call that was taken before the amendment. Between a place's
  correction and its area's report, the newer is the one that was taken or amended last. But amending a
  call never stops a later call from the same caller overtaking it, and an addition only waits behind
  calls that were taken before it.
- Where no amendment of an overtaken call could air, `e` isn't offered and does nothing, and a form that
  was already open on it is refused. So an overtaken area report's names can't be amended either.

**The form**

- `=` takes the figure that's shown when it's pressed, and that doesn't follow later calls. So in a
  correction whose figures have changed on the air, it takes the old "Was" until `c` is chosen again.
- A change of kind refills a held call's `=` rows at any desk, and after a restart. It never changes a
  figure that was typed or retyped.
- `c` ticks places at the read-back too, and after they were all unticked. Ticks follow a newer total on
  new and amended calls, if either total names none, and if `t` was chosen in between.

**Files**

- After the first call, the candidates and codes in district.json can't change. Before it, a desk that's
  open has to be started again to take such a change, and saves nothing until then. Place names,
  electorates and expected figures can change, so long as every call that has aired would still have
  fitted.
- In a night that an earlier release saved, corrections count as `w`, area totals name no places, every
  figure counts as typed, and held calls follow today's rules.
- If calls.json loses or changes a call that an open desk has seen, that desk warns, and saves nothing
  until the file is put back or the desk is started again.
- `--new` refuses a folder that has a results.json, even if its calls.json is missing.
- The exit code is 0 after Ctrl-Q, 130 after Ctrl-C and 2 for a bad command line. It's 1 if the night or
  the terminal can't be opened, or the results file may be out of date.

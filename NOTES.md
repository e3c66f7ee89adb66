# Notes

## Rules that must always hold

1. No vote is counted twice when reports overlap. A place's votes are added on top of its area's total
   only if that total doesn't cover it, and then exactly once.
2. Nobody's total falls without a correction, confirmed by a read-back and a second, different key,
   whichever places are named.
3. A held report never reaches the results file.
4. A lead is called unassailable only when it exceeds every possible outstanding vote, including those
   at places that a final total leaves out.
5. No place or area has more votes on the air than it has voters.
6. A call that the clerk was told is saved is never lost, whatever other clerks are doing.
7. A correction never changes an area's own total if it's the desk's mistake at a place, or is older
   than that total.
8. After a place withdraws figures, no newer report from its area that covers it airs until a clerk
   releases one, or discards the correction.
9. `=` never sends a call. Every call has its read-back, and the same checks as if its figures had been
   typed. In an addition `=` counts as 0, except in the check for a running total.
10. The places that a call names are those that its read-back showed.
11. While a caller has a held call, no later call of theirs that's marked final airs without a release.
12. A row that `=` filled in never adds votes in an addition, however the call was held or amended.
13. A night that's already saved opens with the same results.

## Other rules

- An area's report covers the places that it names, or all of them if it names none. Its names replace
  the previous total's when it airs, and a correction may change the names alone.
- Each candidate gets the larger of an area's total and its covered places' sum, plus their votes at
  its other places. The total stands, even if swapped, until the area corrects it.
- "Final" is trusted: a finished count has no votes outstanding. An area's final total finishes only
  the places that it covers.
- Any clerk may release a held call. There are no accounts.
- A repeated batch is recognized only by its figures.
- An area can't send an addition, and an addition can't be final.
- A final count changes only by a correction, which reopens it unless it's marked final too. So
  does what an area's final total covers, except that a running total that covers all of its places and
  more may replace it. That one is final only if it's marked so. Naming every place covers no more than
  naming none.
- After the read-back, a place's correction is confirmed by `w` or `m`, and an area's by `w` alone.
  Amending it asks again.
  - `w` means that the caller withdraws figures that they gave out. What a place withdraws also comes
    off its area's total, unless that's newer or doesn't cover the place. An older total that covers it
    stops being final if the place's count changes at all, even if it's only marked final. It keeps
    its names. A `w` that's amended or taken again counts as new.
  - `m` means our mistake. It replaces the place's figures, with the same checks. The area's own total
    stays as it is, final or not, and gets back nothing that a `w` took off.
- A place's `w` is refused, on the form or at its release, if another clerk has changed what it would do
  to its area's total and this screen hasn't shown that yet. Nothing is saved, and it can be given again.
- A correction is held if the figures or names that it withdraws have changed since the clerk saw them.
- A report can't go on the air if it would give the places that an area's total covers more votes than
  their voters and final counts allow. Room at its other places doesn't help.
- An area's running total can't go on the air if it would lower anyone there, or is below the area's
  last total for anyone, even if it covers fewer places. If either names places, its doubt says to
  check them, or take a correction.
- An area's report is judged by the places that it covers alone: their voters, final counts, sum and
  expected figures. For swaps, its earlier total is a guide only if that covered the same places. That
  goes for a correction too.
- These are held, and can be released:
  - a turnout over 90%, or a final one under 20%;
  - a report of 50 votes or more in which a gap of 10 points between two candidates has become one
    of 10 points the other way, going by the caller's earlier figures or else the expected ones.
    A correction goes by the expected ones alone, apart from any pair that's already reversed on
    the air;
  - an addition that equals what another of the caller's calls added, or that follows a held call from
    the same caller;
  - an addition that adds something, and is at least the caller's total so far for every candidate. For
    this check alone, a row that `=` filled in counts as the figure so far;
  - a running total or a correction that's marked final, from a place or an area, while a call of
    theirs from before it was taken or amended is held. So a call that's amended into a final count
    waits behind every other held call of its caller's. Its doubt names the last in the list;
  - an area total that's below its covered places' sum for any candidate. Releasing it doesn't lower
    them;
  - an area's running total that fails to name a place that the total on the air names, even by naming
    none. Its doubt gives the first such place;
  - an area's total or correction that's newer than a `w` from a place that it covers, held or on the
    air. Its doubt names the latest. A correction stops raising it once it's discarded, or amended so
    that it's no longer a `w`, or once a newer report from the area that covers the place is on the air.
- A held call can only be discarded once newer figures from its caller are on the air, unless both
  are additions. The same goes for an area's held call once a newer `w` from a place that it covers is
  on the air, so its names can't then be amended either.
- An amended call counts as newer than every call that was taken before the amendment. Between a
  place's correction and its area's report, the newer is the one that was taken or amended last. But
  amending a call never stops a later call from the same caller overtaking it.
- Where no amendment of a held call could air, `e` isn't offered and does nothing, and a form that was
  already open on it is refused. Its doubt says to take the fresh total as a new call. A call that
  only additions have overtaken keeps `e`, since it can air as an addition.
- A held call never goes on the air by itself, even if its doubts have gone. An amended one keeps
  its number, and is checked afresh.
- While the lead is unassailable and any call is held, a warning beside the verdict, on every tab,
  says how many are held and to settle them before calling the result. results.json doesn't change.
- A place is reporting if it has votes or a final count of its own on the air, or if its area's total
  names it, or is final and covers it.
- A tie for first place has no leader, even when no votes remain.
- `=` takes the figure that's shown when it's pressed, and that doesn't follow later calls. So in a
  correction whose figures have changed on the air, it takes the old "Was" until `c` is chosen again.
  In the list of places it always goes by the air.
- If a call becomes an addition on the form, the figures that `=` filled in become 0, and if it stops
  being one, they become those under "So far" or "Was". That goes for a held call too, at any desk and
  after a restart. Figures that were typed, retyped or saved by an earlier release stay as they are.
- Every `c` on an area's new call with nothing ticked ticks the places on the air, even at the
  read-back or after they were unticked. Changing the kind to `t` keeps the ticks.
- If the ticks are just those of the total that was last under "Was" on the form, `c` makes them those
  of the total on the air. That goes for new and amended calls, if either total names none, and if `t`
  was chosen in between.
- A figure has at most nine digits, and an area has under a billion voters. A blank isn't a zero.
- After the first call, the candidates and codes in district.json can't change. Before it, a desk
  that's open has to be started again to take such a change, and saves nothing until then.
- Place names, electorates and expected figures can change, so long as every call that has gone on
  the air would still have fitted. So an electorate can't be lowered below a figure that has aired.
- A night that an earlier release saved opens with the same results, even where a correction came off
  a newer area total. Its corrections count as `w`, its area totals name no places, and its held calls
  follow today's rules.
- A desk may start on an older calls.json, to restore a backup. The results fall to match.
- If calls.json loses or changes a call that an open desk has seen, that desk warns, and saves
  nothing until the file is put back or the desk is started again.
- `--new` refuses a folder that has a results.json, even if its calls.json is missing.
- The exit code is 0 after Ctrl-Q, 130 after Ctrl-C and 2 for a bad command line. It's 1 if the night
  or the terminal can't be opened, or the results file may be out of date.

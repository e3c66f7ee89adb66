# Election Night Phone Desk

A full-screen form for phoned-in vote counts. It tells additions, running totals and corrections
apart, holds doubtful reports off the air, and keeps a results file that says whether the lead
exceeds the most votes that could remain.

    stet build
    tmp/main --new night     # begins a night in the folder night/, with a sample district
    tmp/main night           # carries on, or seats another clerk at the same night

## Taking a call

| Step | Keys |
|-|-|
| Who is calling | a code or part of a name, then Enter |
| The kind of report | `a` addition, `t` running total, `c` correction |
| The figures, in ballot order | digits, then Enter or Space. `f` marks the count as final |
| The read-back | `y` agreed, `n` retype, `s` swap a pair that looks swapped |
| Only for a correction | `w` withdraws the old figures |

Tab goes to the held calls, where `r` releases one after you've rung back, `e` amends it and `d`
discards it. A doubt marked `?` can be waived that way, and one marked `!` can't. Tab again shows
every call. Ctrl-Q quits.

Try these on the sample, with Enter after each number:

1. `11` `t` `410` `220` `70` `35` `y` puts Custom House on the air.
2. `10` `t` `900` `500` `160` `80` `y` is its area's total. 735 of those were already in, so the
   count becomes 1,640.
3. `31` `t` `200` `90` `30` `40` `y` is held, since the first two look swapped. Tab `e` `s` `y`
   mends it.

## The night's folder

- **results.json** is replaced whole after each accepted call. It has the votes by candidate and by
  area, `leader`, `lead`, `most_outstanding`, `unassailable` and a `summary` to read out.
- **calls.json** records every call and decision.
- **district.json** lists the candidates, areas and places. For a district of your own, put one
  like [the sample](src/sample_district.json) there before `--new`. A place's `expected` figures are
  optional, and are only used to spot swaps.

## What's proved, and what isn't

Proved, for calls into the code that don't panic:

- If no caller's tally overstates its own count, an area never shows more votes for a candidate
  than were cast, however its total overlaps its places'. It shows no fewer than either holds now,
  which after a place's correction can be fewer than the area reported.
- A place's correction takes off its area's total exactly what each candidate lost, down to zero.
- An accepted addition adds to its caller's tally, a total replaces it, and no other place's changes.
- No candidate's total falls, except by a correction that names the figures it withdraws. The form
  sends a correction only after `y` and then `w`.
- A call that's held or discarded leaves the count as it was, and no call goes on the air twice.
- The results say "unassailable" exactly when the lead exceeds the votes outstanding, and no sharing
  of those votes lets a rival even tie.
- An area's outstanding votes cover every way that its count could end, if the electorates are right
  and the counts that were called final are.

Checked on every call: no place or area has more votes than voters.

Only tested: which reports are doubted, including a batch that's phoned in twice; adding up the
areas' outstanding votes; writing the results to their file; saving through full disks, power cuts
and several clerks at once; and the screen. With 1,000 places, 12 candidates, 10,000 calls and four
clerks, a call took about 40 ms to save.

# Election Night Phone Desk

A full-screen form for phoned-in vote counts. It tells additions, running totals and corrections
apart, holds doubtful reports off the air, and keeps a results file that says whether the lead
exceeds the most votes that could remain.

    stet build
    tmp/main --new night     # begins a night in the folder night/, with a sample district
    tmp/main night           # carries on, or seats another clerk at the same night

## Taking a call

| Step | Keys |
|-|-|
| Who is calling | a code or part of a name, then Enter |
| The kind of report | `a` addition, `t` running total, `c` correction |
| The figures, in ballot order | digits, then Enter or Space, or `=` for the same as before. `f` marks the count as final |
| The read-back | `y` agreed, `n` retype, `s` swap a pair that looks swapped |
| Only for an area | `p`, at the figures or the read-back, names the places that they include |
| Only for a correction | `w` the caller withdraws the old figures, or at a place `m` our mistake |

`=` fills the row with the figure under "So far" or "Was", and moves on. That's the caller's own figure
on the air, or 0 if they have none. In an addition it fills in 0, so that the candidate stays the same.
If a new or a held call becomes an addition, or stops being one, those rows are filled in again.

Ask an area which places its figures include, on every call. In the list that `p` opens, ↑↓ move,
Space ticks or unticks, `a` ticks all, `=` ticks just those that the area's total on the air names,
Enter keeps the ticks and Esc leaves them as they were. On a new call with nothing ticked, `c` ticks
those places too. If `c` brings a newer total under "Was", and the ticks were just the older one's, they
become the newer one's. A running total starts with none ticked, and an amendment with its own. A report
*covers* the places that it names, or all of them if it names none. Votes from the other places are
added on top, and a final total doesn't finish them.

The top line says how many places are in. A place is in if it has votes or a final count of its own on
the air, or if its area's total names it, or is final and covers it. The list of callers says `via area`
for those that are in only through their area, so that you can chase them.

For a correction, ask whose slip it was. What a place withdraws with `w` also comes off its area's
total, unless that total is newer or doesn't cover the place, and the screen first shows how much. The
area's later reports that cover the place are then held until you release one, or discard the
correction, so ask whether they include it. With `m`, for a figure that we misheard or mistyped, the
area's total stays as it is.

Tab goes to the held calls, where `r` releases one after you've rung back, `e` amends it and `d`
discards it. A doubt marked `?` can be waived that way, and one marked `!` can't. If newer figures
have overtaken a call, discard it, and take the fresh total as a new call. Tab again shows every
call. Ctrl-Q quits.

An addition or a final count is held while its caller has an earlier call held, so settle that one
first. Before a place's `w` is released, the question shows what it would now take off its area's total,
and whether that would stop being final.

If the lead is unassailable while any call is held, a warning beside the verdict says to settle them
before calling the result. results.json has no such warning.

Try these on the sample, with Enter after each number:

1. `11` `t` `410` `220` `70` `35` `y` puts Custom House on the air.
2. `10` `t` `900` `500` `160` `80` `y` is its area's total. 735 of those were already in, so the
   count becomes 1,640.
3. `31` `t` `200` `90` `30` `40` `y` is held, since the first two look swapped. Tab `e` `s` `y`
   mends it.

## The night's folder

- **results.json** is replaced whole after each accepted call. It has the votes by candidate and by
  area, `leader`, `lead`, `most_outstanding`, `unassailable` and a `summary` to read out. It has
  `places` and `places_reporting` for the district and for each area.
- **calls.json** records every call and decision.
- **district.json** lists the candidates, areas and places. For a district of your own, put one
  like [the sample](src/sample_district.json) there before `--new`. A place's `expected` figures are
  optional, and are only used to spot swaps.

## What the desk can't do for you

- **It trusts the places that an area names.** A place that's wrongly left out counts twice until
  that's corrected. A correction may change the names alone.
- **If an area names no places, it doesn't know which the total includes.** It shows the larger of
  that total and the places' sum, so the air can run behind the real count.
- **A `w` that's amended, or discarded and taken again, counts as new.** It then comes off an area
  total that had already allowed for it. The screen shows the amount first.
- **`m` gives nothing back to an area's total.** If a mistyped `w` took too much off, the area stays
  low until its next report is released.
- **An area's wrong total stands until the area corrects it,** even after its places are put right.
  If it has a swap, both candidates can show the larger figure.
- **It trusts "final".** A count that's wrongly marked final can make a lead look unassailable.
- **Any clerk may release a call.** Nothing checks that they rang back, or records who it was.
- **It knows a repeated batch only by its figures.** One that was part of an earlier total, or was
  mistyped and then corrected, looks new and is counted twice. If in doubt, ask for a total.
- **A typed 0 is only a 0.** An addition is held if it looks like a running total, and for that check
  `=` counts as the figure so far. If you type 0 for "same as before", such a total can air as an
  addition, and its votes are counted twice.
- **It starts on an older calls.json without a warning,** so that a backup can be restored. The
  results fall to match, and the later calls have to be taken again.
- **An electorate can't be lowered below a figure that has aired,** even one that was corrected. It
  then stays too high, which overstates the votes that could remain.
- **23 candidates fit at 80x24,** with names as long as the sample's. With more, or with several
  doubts, a held call's last lines and the release question can be cut off, so use a larger terminal.
  The form scrolls, and shows at most 15 candidates at a read-back. While it asks for `w` or `m` it
  shows 12, or 8 if they all lose votes, and fewer if there are doubts. Named places take one more row.
  The release question for a `w` fits 11 if they all lose votes.

## What's proved, and what isn't

The proofs cover calls into the code that don't panic.

**The count**

- It's made of the calls that are on the air, each exactly once. A call that's held or discarded
  leaves it as it was.
- An addition adds to its caller's tally, a total or a correction replaces it, and no other place's
  changes.
- A report only conflicts with the count if there's no room for its votes, if it needs to be a
  correction or a total and isn't one, or if it corrects figures or names that have since changed.
- For each candidate, an area shows the larger of its own total and its covered places' sum, as they
  now stand, plus the votes at each of its other places, exactly once. That can be fewer than the area
  reported, since a covered place's `w` takes off an older area total exactly what each candidate lost
  at that place, down to zero.
- The amount that's worked out for a `w` beforehand is what the count would take off the area's total,
  and says whether that would stop being final. That it's worked out from the right total, shown, and
  checked again at saving is only tested.
- An area's own total, final or not, is never changed by an `m` at a place, by a place that it leaves
  out, or by any call that's older than that total.
- Whichever places are named, no candidate's total falls, and no final count at a place changes, except
  by a correction of the caller's figures that are on the air. If it changes an area's places too, the
  air can move by more than its read-back shows.
- An area's running total changes its final total, or what that covers, only if it covers all of those
  places and more. It's then final only if it's marked so. Comparing the two lists is only tested.

**The form**

- A call is only sent after `y` at its read-back. A correction then needs `w`, or at a place `m`.
- `=` never sends a call. At the figures it fills in just the current row: with the caller's own figure
  on the air in a running total, the one being withdrawn in a correction, and 0 in an addition. That
  the call then has the form's caller and figures, and is checked like a typed one, is only tested.
- A row that `=` filled in adds no votes in an addition. A call records those rows, and the form that
  amends it starts with the same ones. That other keys keep track of them, and what a change of kind
  puts there in a total or a correction, is only tested.
- A call names the places that were on its form when `y` agreed the read-back. Showing them is only
  tested, and so is which places `=` and the first `c` tick.
- While a correction's ticks are those of the total under "Was", choosing `c` again keeps them so.

**Held calls**

- A report with a doubt stays held until a release waives that very doubt. A conflict with the count,
  or newer figures on the air, can't be waived. A new or amended report is only held if it has a doubt.
- A held call is *overtaken* once newer figures from its caller are on the air, unless both are
  additions. So is an area's, once a newer `w` from a place that it covers is on the air. Nothing else
  overtakes a call.
- Any other report is doubted if it conflicts with the count, or has a turnout over 90% or a final one
  under 20%. So is an addition that follows its caller's held call or repeats what one of their calls
  added, and an area's running total that stops naming a place.
- While a caller has a held call, no other call of theirs that's marked final airs without a release.
  Which call its doubt names is only tested.
- After a place's `w`, its area's newer reports that cover it can only air by a release. That lasts
  until one of them is released, or the correction is discarded or amended to be no longer a `w`.

Spotting swaps, totals that are announced as additions and area totals that are behind their places is
only tested.

**The results**

- The text that's saved as the results reads back as the count's own figures, by candidate and by
  area, with the places that are in. It names a leader exactly when there is one, and says
  "unassailable" exactly when the lead exceeds the votes outstanding, including those at places that a
  final total leaves out. The summary says the same.
- However the real counts end, no candidate has fewer votes than the results show, no more arrive than
  they call outstanding, and an unassailable leader wins outright. So a vote that both a place and its
  area report isn't counted twice.

That last rule assumes that the electorates are right, that counts marked final are final, and that no
caller has more votes on the air than were cast at the places it covers. A wrong figure or tick can
break it until it's corrected. So can an addition whose votes were already in, such as a repeated batch
or a running total that's keyed with `a`. The desk doesn't catch all of those.

**The files**

- A clerk is only told that a call is saved once it's safely on the disk, and the call's results are
  only written after that.
- Whatever happens to the files, a desk that's open never drops or rewrites a step of its history, and
  never changes its candidates or codes.

**Checked on every call:** no place or area has more votes than voters.

**Only tested:**

- that the right files are read and written under the lock, and that a saved night reads back the
  same, through full disks, power cuts and several clerks at once;
- whole nights against the real ballots, with wrong figures, corrections, amendments, final area
  totals, changing names and held calls that are released in any order;
- that a night which an earlier release saved keeps its results;
- the checks on district.json, turning keys into figures and ticks, when `e` is offered, and the
  screen, with its warning of held calls, its `via area` marks and what it says that `w` would take off.

A desk that's started on a calls.json that was edited or replaced by hand replays it as it stands,
without judging its doubts again, so an older copy lowers the totals with no correction.

With 1,000 places, 12 candidates, 10,000 calls and four clerks, a call took about 40 ms to save.

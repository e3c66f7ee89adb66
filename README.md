# Election Night Phone Desk

This is a full-screen terminal program for the clerks who take a broadcaster's phone calls on election
night. Counting *places* ring in with their votes, and so do the *areas* that add up several places. A
clerk keys in the figures and reads them back. The desk counts overlapping reports once, and says
whether the lead is *unassailable*, which means that it exceeds the most votes that could remain.

Figures that the desk accepts go *on the air*: they're added to the count on the screen, and written to
a results file for the presenters. A caller's *tally* is their own figures on the air, one for each
candidate. A doubtful call is *held* off the air until a clerk has rung back and settled it.

## Try it

Build the program, and begin a night with the sample district, in a terminal of at least 80x24:

    stet build
    tmp/main --new tmp/night

Then take three calls. Press Enter after each code and each number, but not after a letter.

1. `11` `t` `410` `220` `70` `35` `y` is a running total from Custom House, which is a place. The panel
   on the right now says "Counted: 735".
2. `10` `t` `900` `500` `160` `80` `y` is the total from its area, Harbour. That includes the 735 that
   were already in, so the count becomes 1,640.
3. `31` `t` `200` `90` `30` `40` `y` is held, since its first two figures look swapped. Tab `e` `s` `y`
   swaps them back and puts the call on the air, which makes 2,000.

Ctrl-Q quits. The summary in tmp/night/results.json now begins "Imogen Achebe leads by 290." To carry
on, or to seat another clerk at the same night in a second terminal, run `tmp/main tmp/night`.

## Taking a call

A caller gives one of three kinds of report. An *addition* is the votes counted since their last call, a
*running total* is all of their votes so far, and a *correction* replaces a wrong total, and is the only
way to lower one. A count that has finished is marked *final*.

| Step | Keys |
|-|-|
| Who is calling | a code or part of a name, then Enter |
| The kind of report | `a` addition, `t` running total, `c` correction |
| The figures, in ballot order | digits, then Enter or Space, or `=` for the same as before. `f` marks the count as final |
| The read-back | `y` agreed, `n` retype, `s` swap a pair that looks swapped |
| Only for an area | `p`, at the figures or the read-back, names the places that they include |
| Only for a correction | `w` the caller withdraws the old figures, or at a place `m` our mistake |

**Same as before.** `=` fills the row with the figure under "So far" or "Was", which is from the caller's
tally, and moves on. In an addition it fills in 0, so that the candidate stays the same. If a new or a
held call becomes an addition, or stops being one, those rows are filled in again.

**An area's places.** Ask an area on every call which places its figures include. Its report *covers* the
places that it names, or all of them if it names none. For each candidate, the air has the larger of the
area's total and the sum of those places. Votes from its other places are added on top, and a final
total doesn't finish them.

In the list that `p` opens, ↑↓ move, Space ticks or unticks, `a` ticks all, and `=` ticks just those that
the area's total on the air names. Enter keeps the ticks, and Esc leaves them as they were. A running
total starts with none ticked, and an amendment with its own. On a new call with nothing ticked, `c` ticks
the places on the air. If `c` brings a newer total under "Was", and the ticks were just the older one's,
they become the newer one's. A correction may change the names alone.

The top line says how many places are in. A place is in if it has votes or a final count of its own on
the air, or if its area's total names it, or is final and covers it. The list of callers says `via area`
for those that are in only through their area, so that you can chase them.

**Corrections.** Ask whose slip it was. What a place withdraws with `w` also comes off its area's total,
unless that total is newer or doesn't cover the place, and the screen first shows how much. The area's
later reports that cover the place are then held until you release one, or discard the correction, so
ask whether they include it. Use `m` for a figure that we misheard or mistyped, and the area's total
stays as it is.

## Settling held calls

Tab goes to the held calls, and Tab again to a log of every call. After you've rung back, `r` releases a
held call onto the air, `e` amends it and `d` discards it. A release waives the doubts that are marked
`?`, but a call with one marked `!` can't be released. The release question for a place's `w` shows what
it would now take off its area's total, and whether that would stop being final.

An addition or a final count is held while its caller has an earlier call held, so settle that one first.
If newer figures have *overtaken* a call, discard it, and take the fresh total as a new call.

If the lead is unassailable while any call is held, a warning beside the verdict on every tab says how
many are held, and to settle them before calling the result. results.json has no such warning.

## The night's folder

- **results.json** is replaced whole after each accepted call. It has the votes by candidate and by
  area, `leader`, `lead`, `most_outstanding`, `unassailable` and a `summary` to read out. It has
  `places` and `places_reporting` for the district and for each area.
- **calls.json** records every call and decision.
- **district.json** lists the candidates, areas and places. For a district of your own, put one
  like [the sample](src/sample_district.json) there before `--new`. A place's `expected` figures are
  optional, and are only used to spot swaps.

With 1,000 places, 12 candidates, 10,000 calls and four clerks, a call takes under 0.1 s to save.

## Limits, and what to do about them

**Keying figures**

- **Some keys are ignored without a sign.** `-10` is taken as 10, a Backspace that sends Ctrl-H rubs
  nothing out, and pasted figures are dropped. Read back from the screen, and not from your notes.
- **A typed 0 is only a 0.** A running total that's announced as an addition is held if its unchanged
  rows are keyed with `=`. If you type 0 there, it can air and count its votes twice, so use `=`.
- **`=` gives 0 at a place that's in `via area`,** since that has no tally of its own. A final count can
  air with those zeros, so ask such a place for every figure.
- **Choosing `c` again doesn't refill the `=` rows.** If another clerk has added votes since, the
  correction takes them off. Look at the "Change" column, and press `=` again in those rows.
- **A repeated batch is known only by its figures.** One that was part of an earlier total, or was
  mistyped and then corrected, looks new and is counted twice. If in doubt, ask for a total.
- **"Final" is trusted.** A count that's wrongly marked final can make a lead look unassailable, so ask
  before you press `f`.

**Areas**

- **The places that an area names are trusted.** One that's wrongly left out counts twice until that's
  corrected. If an area names none, the air can run behind the real count.
- **A stray `c` leaves its ticks on a running total,** which can count the unticked places twice. Read
  back the line that begins "Names".
- **A held total that's amended into a correction keeps its own ticks,** even if it has none. The air can
  then move by far more than the read-back shows. To keep the places on the air, press `p` `=` Enter.
- **An area's wrong total stands until the area corrects it,** even after its places are put right. If it
  has a swap, both candidates can show the larger figure, so ring the area too.

**Withdrawals**

- **A `w` can take off votes that the area's total never had,** such as a batch that the place reported
  after that total. If the amount on the screen looks wrong, ring the area for a fresh total.
- **A `w` that's amended, or discarded and taken again, counts as new.** It then comes off an area total
  that had already allowed for it. Ring the area here too.
- **`m` gives nothing back to an area's total.** If a mistyped `w` took too much off, the area stays low
  until its next report is released.
- **After two withdrawals, the area is only asked about the later,** and a release can bring back the
  earlier one's votes. Look in the log for that area's other corrections, and ask about each.

**Held calls**

- **A total that only additions have overtaken still offers `e`,** but can only air as an addition, which
  counts its votes twice. Discard it, unless it really was an addition.
- **Mending a caller's older held call can strand their newer one,** which can then only be discarded.
  If a caller has two totals held, discard the older one and settle the newer.
- **Any clerk may release a call.** There are no accounts, and nothing checks that they rang back.
- **At 80x24, a held call and its question fit with up to 8 candidates,** if their names are as long as
  the sample's, the figures have up to four digits and there's one doubt. Beyond that the last lines can
  be cut off, though `y` still answers the question, so use a larger terminal. The form's ballot may show
  only a few candidates at a time, and ↑↓ scroll it at the figures and the read-back.

**Files**

- **A call can air after "Couldn't save",** if the disk failed late, even though Esc then says that
  nothing was changed. Look in the log before you drop the call or send it again.
- **The desk starts on an older or edited calls.json without a warning,** so that a backup can be
  restored. It doesn't judge those calls again, and the results fall to match. Take the later calls again.
- **An electorate can't be lowered below a figure that has aired,** even one that was corrected. It then
  stays too high, which overstates the votes that could remain until that count is final.

## What's proved, and what's only tested

`stet prove` checks what's proved here for every input, unless the code panics. `stet test --scripts`
runs the tests.

**The count**

- The count is made of the calls that are on the air, each exactly once. A call that's held or discarded
  leaves it as it was.
- An addition adds to its caller's tally, a total or a correction replaces it, and no other place's
  tally changes.
- The count only refuses a report if there's no room for its votes, if it needs to be a correction or a
  total and isn't one, or if it corrects figures or names that have since changed.
- An area merges with its places as described above, so each place that it leaves out is added exactly
  once. A covered place's `w` takes off an older area total exactly what each candidate lost at that
  place, down to zero.
- The amount that's worked out for a `w` beforehand is what the count would take off the area's total,
  and says whether that would stop being final. That it's worked out from the right total, shown, and
  checked again at saving is only tested.
- An area's own total, final or not, is never changed by an `m` at a place, by a place that it leaves
  out, or by any call that's older than that total.
- Whichever places are named, no candidate's total falls, and no final count at a place changes, except
  by a correction of the caller's tally.
- An area's running total changes its final total, or what that covers, only if it covers all of those
  places and more. It's then final only if it's marked so. Comparing the two lists is only tested.

That no place or area has more votes than voters is checked on every call.

**The form**

- A call is only sent after `y` at its read-back. A correction then needs `w`, or at a place `m`.
- `=` never sends a call. At the figures it fills in just the current row, with the figure that's
  described above. That the call then has the form's caller and figures, and is checked like a typed
  one, is only tested.
- A row that `=` filled in adds no votes in an addition. A call records those rows, and the form that
  amends it starts with the same ones. That other keys keep track of them, and what a change of kind
  puts there in a total or a correction, is only tested.
- A call names the places that were on its form when `y` agreed the read-back. Showing them is only
  tested, and so is which places `=` and the first `c` tick.
- While a correction's ticks are those of the total under "Was", choosing `c` again keeps them so.

**Held calls**

- A report with a doubt stays held until a release waives that very doubt. A report that the count
  refuses, or that's overtaken, can't be released. A new or amended report is only held if it has a doubt.
- A held call is overtaken once newer figures from its caller are on the air, unless both are additions.
  So is an area's, once a newer `w` from a place that it covers is on the air. Nothing else overtakes a
  call.
- Any other report is doubted if the count refuses it, or if it has a turnout over 90% or a final one
  under 20%. So is an addition that follows its caller's held call or repeats what one of their calls
  added, and an area's running total that stops naming a place.
- While a caller has a held call, no other call of theirs that's marked final airs without a release.
  Which call its doubt names is only tested.
- After a place's `w`, its area's newer reports that cover it can only air by a release. That lasts
  until one of them is released, or the correction is discarded or amended to be no longer a `w`.

**The results**

- The text that's saved as the results reads back as the count's own figures, by candidate and by
  area, with the places that are in. It names a leader exactly when there is one, and says
  "unassailable" exactly when the lead exceeds the votes outstanding, including those at places that a
  final total leaves out. The summary says the same.
- However the real counts end, no candidate has fewer votes than the results show, no more arrive than
  they call outstanding, and an unassailable leader wins outright. So a vote that both a place and its
  area report isn't counted twice.

That last rule assumes that the electorates are right, that counts marked final are final, and that no
caller has more votes on the air than were cast at the places it covers. A wrong figure or tick, or an
addition whose votes were already in, can break it until that's corrected.

**The files**

- A clerk is only told that a call is saved once it's safely on the disk, and the call's results are
  only written after that.
- Whatever happens to the files, a desk that's open never drops or rewrites a step of its history, and
  never changes its candidates or codes.

**These are only tested:**

- spotting swaps, totals that are announced as additions, and area totals that are behind their places;
- that the right files are read and written under the lock, and that a saved night reads back the
  same, through full disks, power cuts and several clerks at once;
- whole nights against the real ballots, with wrong figures, corrections, amendments, final area
  totals, changing names and held calls that are released in any order;
- that a night which an earlier release saved keeps its results;
- the checks on district.json, turning keys into figures and ticks, when `e` is offered, and all that
  the screen shows.

# Reviews

## 2027-01-08, at 24537ff

I keyed the built program on real terminals, and found two bugs. Both count votes twice.

These found nothing wrong:

- the ticket's seven cases, and the longest line of keys at 80x24;
- 60 nights of random keys (3,295 calls, with `=`, changes of kind, ticks, amendments and releases).
  Each gave the same results after a restart, and matched a separate recount of its aired calls;
- two clerks sending the same batch at once;
- calls.json cut short, the folder replaced and results.json removed while a desk was open, and the
  folder and each file reached through a link;
- wide, long and control characters in names, a place with no voters, 20 candidates, and terminals
  down to 1x1;
- 1,000 places in one area, with 10,000 calls and 300 named totals, which opened in 0.4 s.

Each case below begins a new night on the sample, with Enter after each code and number. "The opening"
is the ticket's: 10 gives a total of 1400/800/270/140 naming 11 and 14, and 12 one of 400/200/70/30.

### Bugs

**1. A correction puts an old total's places with a new total's figures, and counts a place twice.**

- Input: after the opening, clerk A keys `10` `c`. Clerk B then airs a total from 10 of
  1800/1000/340/170 naming 11, 12 and 14. A keys `1790` `=` `=` `=`, and is told "The figures on the
  air have changed. Choose correction again to see them." A does so, and takes the new figures:
  `c` `n` ↓ `=` `=` `=` `y` `w`. A never opens the list of places.
- Right: 1790/1000/340/170, as when A's first `c` comes after B's call, or else a warning that the
  places have changed too. The call takes off 10 votes and leaves the rest as it is, and SPEC.md says
  that no vote is counted twice.
- Seen: the read-back has B's figures under "Was", but "Names 11, 14" from the total before. It shows
  a change of -10 and "All checks pass". The air goes **up** to 2190/1200/410/200, with 12's 700 votes
  in twice. If B's call was a correction of the names alone, A's undoes it in the same way.

**2. With `=`, a running total that's announced as an addition is no longer held.**

- Input: 11 gives a total of 300/150/50/30. Its next total is "320, 160, the rest as before", but is
  announced as an addition: `11` `a` `320` `160` `=` `=` `y`.
- Right: held with "This looks like a running total", as it is when 50 and 30 are typed. The ticket has
  `=` fill in "So far" in any call, with the same checks as if the figures had been typed.
- Seen: `=` fills in 0, "All checks pass", and 620/310/50/30 airs, with 450 votes in twice.
- This bears on the open question in NOTES.md, which gives the harm of copying "So far" into a real
  addition, but not this harm of filling in 0.

### For the owner to decide

These follow the ticket, README.md or NOTES.md, but could hurt. The worst are first.

1. **"Same as before, and final" after a held call can name the wrong winner.** Every place but 32 gives
   its expected figures as final. 32 gives 60/200/20/20, and then 100/680/30/30, which is held for its
   turnout. Its next call, `t` `=` `=` `=` `=` `f` `y`, airs with no doubt, and makes the *older* figures
   final. results.json calls Achebe unassailable by 371, though the held figures have Brandreth ahead by
   69. The screen warns of a held call, but that can now only be discarded. Likewise, for a place that's
   in `via area`, `750` `=` `=` `=` `f` `y` airs a final count with three zeros.
2. **A held total that's amended into an addition doubles its `=` rows.** After 100/50/20/10 from 11,
   `t` `60` `=` `=` `=` `y` is held. Tab `e` `a` `y` airs 160/100/40/20, with "All checks pass". Pressing
   `a` before the first `y` gives 160/50/20/10.
3. **The ticket's own slip, 710 votes off for a correction of 10, can still happen.** After the opening,
   `10` `t` `1390` `=` `=` `=` `y` is held, and says to check its places or take a correction. Tab `e` `c`
   `y` `w` ticks nothing, shows a change of -10, and airs 1390/800/270/140. No correction's read-back
   says how far the air will move.
4. **A stray `c` leaves its ticks on a running total.** After the opening, `10` `c` `t` with the whole
   area's 1900/1050/350/180 names 11 and 14. It airs 2300/1250/420/210, with 12 in twice.
5. **Choosing `c` again doesn't refill the `=` rows.** After 700/350/110/60 from 11, A keys `c` `=` `305`
   `=` `=`, and B airs an addition of 100/0/10/5. A's `c` `y` `m` takes B's 115 votes off too. The
   "Change" column does show it.
6. **Older limits, which the owner has settled, are as README.md says.** An amended `w` took 300 off a
   total that already allowed for it, and changed the leader. `m` gave nothing back to an area. A batch
   that's part of an earlier total aired, a total with no names hid a place's votes, an older calls.json
   lowered the results, and an electorate below an aired figure stopped the desk from opening.

## 2027-01-08, at 074c6fe

The code is the same as above, so both of those bugs stand. I looked at held calls that meet each
other, failing disks, older releases and full screens, and found two smaller bugs. Both are in what the
screen shows. I found no new fault in the count or the files.

These found nothing wrong:

- a full disk and a failed rename for each of the two files, and a terminal that hangs up;
- 100 nights on which three busy desks were killed. Each reopened with the results of its saved calls;
- 40 nights (2,400 calls) keyed into builds of 63f15e5 and 39b3e9e, which kept their results. A desk
  from 39b3e9e that was left open saved nothing once places had been named;
- two clerks releasing one call, one discarding what another is amending, the folder's lock held by
  another process, district.json edited during the night, and calls dated in the future;
- both sides of the limits on swaps, high and low turnout, and an unassailable lead;
- 10,000 calls, with 1,000 withdrawals and 1,000 held, where the slowest of 80 keys took 25 ms.

I didn't try a power cut. Cases begin a new night on the sample unless they say otherwise, with Enter
after each code and number.

### Bugs

**1. A held `w` takes votes off its area's total, after the screen said that it takes nothing.**

- Input: 11 gives a total of 700/350/110/60. 10 gives a final total of 2300/2000/700/300, which is held
  for its turnout. `11` `c` `200` `=` `=` `=` `y` `w` is held as a swap. The clerk releases both in
  order: Tab `r` `y` `r` `y`.
- Right: before the correction airs, the screen says that it takes 500 off Harbour's total and reopens
  it. README.md says of a `w` that "the screen first shows how much", and the clerk goes by that when
  choosing between `w` and `m`.
- Seen: the form says "Takes nothing off Harbour's total", and neither the held call nor its release
  question mentions that total. The second release takes Achebe from 2,300 to 1,800, so Brandreth
  leads. Harbour stops being final, and the places in fall from 4 to 1. Those figures follow NOTES.md,
  so it's the warning that's wrong.

**2. With 23 candidates, a held correction doesn't fit at 80x24.** This one is minor.

- Input: a district with 23 names of 13 characters, and a place, 11, with 200,000 voters. 11 gives a
  total of 1000 for each. Its correction is `=` for each, then `f` `y` `w`, and is held with one doubt,
  for its turnout. Tab, then `r`.
- Right: the whole call and the question. README.md says that 23 candidates fit, with names as long as
  the sample's, unless there are several doubts. They do with figures of 100.
- Seen: the list of held calls has no rows, and the last candidate's figure is cut off. After `r`, "Have
  you rung back, and do they stand by it?" is cut off too, though `y` releases the call.

### For the owner to decide

The first four follow NOTES.md, and no rule covers the last two. The worst are first.

1. **An overtaken total can only be amended into an addition, which counts votes twice.** 11 gives totals
   of 200/100/40/20 and 150/300/60/30, and the second is held as a swap. Its addition of 150/70/30/10 is
   released. The held total says to take a new call, but still offers `e`. `e` `a` `s` `y` shows "All
   checks pass", and airs 650/320/130/60 where the place has 450/220/90/40.
2. **A `w` takes off an area's total a batch that was reported after it.** 11 gives 400/200/70/30, and 10
   gives 1000/800/200/100. 11 adds 300/90/40/20, and withdraws just that batch by `w`. The air falls to
   700/710/160/80, and the leader changes. The screen does show the amount first.
3. **After two withdrawals, the area is only asked about the later.** 11 gives 700/350/110/60, 12 gives
   400/200/70/30, and 10 gives 1800/1000/340/170. By `w`, 11 takes 300 off Achebe, and then 12 takes 5.
   10's next total, 1795/1000/340/170, is only asked whether it includes 12's correction. It does, so
   it's released, and 11's 300 withdrawn votes are back on the air.
4. **Mending held calls from the top can strand the newest figures.** 31 gives 100/45/15/20, held as a
   swap, and then a final 130/270/35/40, held for its turnout. After Tab `e` `s` `y`, the final count
   can only be discarded, since "Call 1 has put newer figures on the air".
5. **A call can air after "Couldn't save".** I made the folder's sync fail just after calls.json was
   replaced. The call aired, and Esc Esc then said "Dropped. Nothing was changed." Sending an addition
   again after that error didn't count it twice.
6. **Some keys are ignored without a sign,** so only the read-back catches them. `a` `-10` adds 10 votes.
   Where Backspace sends Ctrl-H, `41` Backspace `0` is 410. Pasted figures are dropped.

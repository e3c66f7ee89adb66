# Reviews

## 2027-01-08, at 24537ff

I keyed the built program on real terminals, and found two bugs. Both count votes twice.

These found nothing wrong:

- the ticket's seven cases, and the longest line of keys at 80x24;
- 60 nights of random keys (3,295 calls, with `=`, changes of kind, ticks, amendments and releases).
  Each gave the same results after a restart, and matched a separate recount of its aired calls;
- two clerks sending the same batch at once;
- calls.json cut short, the folder replaced and results.json removed while a desk was open, and the
  folder and each file reached through a link;
- wide, long and control characters in names, a place with no voters, 20 candidates, and terminals
  down to 1x1;
- 1,000 places in one area, with 10,000 calls and 300 named totals, which opened in 0.4 s.

Each case below begins a new night on the sample, with Enter after each code and number. "The opening"
is the ticket's: 10 gives a total of 1400/800/270/140 naming 11 and 14, and 12 one of 400/200/70/30.

### Bugs

**1. A correction puts an old total's places with a new total's figures, and counts a place twice.**

- Input: after the opening, clerk A keys `10` `c`. Clerk B then airs a total from 10 of
  1800/1000/340/170 naming 11, 12 and 14. A keys `1790` `=` `=` `=`, and is told "The figures on the
  air have changed. Choose correction again to see them." A does so, and takes the new figures:
  `c` `n` ↓ `=` `=` `=` `y` `w`. A never opens the list of places.
- Right: 1790/1000/340/170, as when A's first `c` comes after B's call, or else a warning that the
  places have changed too. The call takes off 10 votes and leaves the rest as it is, and SPEC.md says
  that no vote is counted twice.
- Seen: the read-back has B's figures under "Was", but "Names 11, 14" from the total before. It shows
  a change of -10 and "All checks pass". The air goes **up** to 2190/1200/410/200, with 12's 700 votes
  in twice. If B's call was a correction of the names alone, A's undoes it in the same way.

**2. With `=`, a running total that's announced as an addition is no longer held.**

- Input: 11 gives a total of 300/150/50/30. Its next total is "320, 160, the rest as before", but is
  announced as an addition: `11` `a` `320` `160` `=` `=` `y`.
- Right: held with "This looks like a running total", as it is when 50 and 30 are typed. The ticket has
  `=` fill in "So far" in any call, with the same checks as if the figures had been typed.
- Seen: `=` fills in 0, "All checks pass", and 620/310/50/30 airs, with 450 votes in twice.
- This bears on the open question in NOTES.md, which gives the harm of copying "So far" into a real
  addition, but not this harm of filling in 0.

### For the owner to decide

These follow the ticket, README.md or NOTES.md, but could hurt. The worst are first.

1. **"Same as before, and final" after a held call can name the wrong winner.** Every place but 32 gives
   its expected figures as final. 32 gives 60/200/20/20, and then 100/680/30/30, which is held for its
   turnout. Its next call, `t` `=` `=` `=` `=` `f` `y`, airs with no doubt, and makes the *older* figures
   final. results.json calls Achebe unassailable by 371, though the held figures have Brandreth ahead by
   69. The screen warns of a held call, but that can now only be discarded. Likewise, for a place that's
   in `via area`, `750` `=` `=` `=` `f` `y` airs a final count with three zeros.
2. **A held total that's amended into an addition doubles its `=` rows.** After 100/50/20/10 from 11,
   `t` `60` `=` `=` `=` `y` is held. Tab `e` `a` `y` airs 160/100/40/20, with "All checks pass". Pressing
   `a` before the first `y` gives 160/50/20/10.
3. **The ticket's own slip, 710 votes off for a correction of 10, can still happen.** After the opening,
   `10` `t` `1390` `=` `=` `=` `y` is held, and says to check its places or take a correction. Tab `e` `c`
   `y` `w` ticks nothing, shows a change of -10, and airs 1390/800/270/140. No correction's read-back
   says how far the air will move.
4. **A stray `c` leaves its ticks on a running total.** After the opening, `10` `c` `t` with the whole
   area's 1900/1050/350/180 names 11 and 14. It airs 2300/1250/420/210, with 12 in twice.
5. **Choosing `c` again doesn't refill the `=` rows.** After 700/350/110/60 from 11, A keys `c` `=` `305`
   `=` `=`, and B airs an addition of 100/0/10/5. A's `c` `y` `m` takes B's 115 votes off too. The
   "Change" column does show it.
6. **Older limits, which the owner has settled, are as README.md says.** An amended `w` took 300 off a
   total that already allowed for it, and changed the leader. `m` gave nothing back to an area. A batch
   that's part of an earlier total aired, a total with no names hid a place's votes, an older calls.json
   lowered the results, and an electorate below an aired figure stopped the desk from opening.

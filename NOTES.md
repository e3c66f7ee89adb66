# Notes

## Open questions

- **Which places does an area total include?** The spec doesn't say that callers know. The desk
  assumes that it may include any of them, and takes, for each candidate, the larger of the area's
  total and its places' sum. If their figures are right, that can run behind the real count,
  but never ahead of it.
- **What if an area's total is itself wrong?** It stands until the area corrects it, even if it copied
  a swap that a place's held call had and that was then amended. While it stands, a swapped pair can
  both show the larger figure, unless final counts rule that out.
- **Should a place's correction lower an area total that came before the slip?** It does, since the
  area may have had the wrong figure first. If the slip was only a clerk's, the area loses real votes
  until it next rings, and that can show the wrong leader. The other way would leave withdrawn votes
  on the air.
- **Is a caller's "final" to be trusted?** The desk trusts it: a finished count has no votes
  outstanding. Otherwise everyone who stayed at home would be outstanding all night. A correction
  can reopen a count, and so can take back a call of "unassailable".
- **Should a held report delay a call of "unassailable"?** It doesn't, even if it disputes a final
  count, because held reports must not reach the results file.
- **Can a repeated batch always be recognized?** Only by its figures, since batches have no numbers.
  One that was a mere part of an earlier total, or was mistyped and then corrected, looks new and is
  counted twice, so the read-back gives what it would make. Taking only totals would rule that out.
- **Does an area total include a place's correction?** One that's phoned in after it is taken to, so
  an area that repeats its old total puts the withdrawn votes back with no doubt raised. And if the
  correction was held meanwhile, releasing it lowers that total too, until the area next rings.
  Holding such totals for a ring back would be safer, but slower.
- **Should a desk start on an older calls.json?** It does, and the results fall to match, which is
  how a backup is restored. Only a desk that was already open can tell that calls are missing.
- **Should a withdrawn figure stop an electorate being lowered?** It does, since every call is checked
  again. The electorate then has to stay too high, which overstates the votes outstanding.
- **Who may release a held report?** Any clerk, after ringing back. There are no accounts.

## Rules that must always hold

1. No vote is counted twice when reports overlap.
2. Nobody's total falls without a confirmed correction.
3. A held report never reaches the results file.
4. A lead is called unassailable only when it exceeds every possible outstanding vote.
5. No place or area has more votes on the air than it has voters.
6. A call that the clerk was told is saved is never lost, whatever other clerks are doing.

## Other rules

- An area can't send an addition, and an addition can't be final.
- A final count changes only by a correction, which reopens it unless it's marked final too.
- What a place's correction withdraws also comes off its area's total. That total stops being final
  after any correction that changes the place's count, even one that only marks it final.
- A correction is held if the figures that it withdraws have changed since the clerk saw them.
- A report can't go on the air if it would give an area more votes than its final counts allow.
- These are held, and can be released:
  - a turnout over 90%, or a final one under 20%;
  - a report of 50 votes or more in which a gap of 10 points between two candidates has become one
    of 10 points the other way, going by the caller's earlier figures or else the expected ones.
    A correction goes by the expected ones alone, apart from any pair that's already reversed on
    the air;
  - an addition that equals what another of the caller's calls added, that's at least the caller's
    total so far for every candidate, or that follows a held call from the same caller;
  - an area total that's below its places' sum for any candidate. Releasing it doesn't lower them.
- A held call can only be discarded once newer figures from its caller are on the air, unless both
  are additions. The same goes for an area's held call after a correction from one of its places.
  An amended call counts as newer than every call that was taken before the amendment.
- A held call never goes on the air by itself, even if its doubts have gone. An amended one keeps
  its number, and is checked afresh.
- A tie for first place has no leader, even when no votes remain.
- A figure has at most nine digits, and an area has under a billion voters. A blank isn't a zero.
- After the first call, the candidates and codes in district.json can't change. Before it, a desk
  that's open has to be started again to take such a change, and saves nothing until then.
- Place names, electorates and expected figures can change, so long as every call that has gone on
  the air would still have fitted.
- If calls.json loses or changes a call that an open desk has seen, that desk warns, and saves
  nothing until the file is put back or the desk is started again.
- `--new` refuses a folder that has a results.json, even if its calls.json is missing.
- The exit code is 0 after Ctrl-Q, 130 after Ctrl-C and 2 for a bad command line. It's 1 if the night
  or the terminal can't be opened, or the results file may be out of date.

# Notes

## Open questions

- **Which places does an area total include?** The spec doesn't say that callers know. The desk
  assumes that it may include any of them, and takes, for each candidate, the larger of the area's
  total and its places' sum. That can run behind the real count, but never ahead of it.
- **Is a caller's "final" to be trusted?** The desk trusts it: a finished count has no votes
  outstanding. Otherwise everyone who stayed at home would be outstanding all night. A correction
  can reopen a count, and so can take back a call of "unassailable".
- **Should a held report delay a call of "unassailable"?** It doesn't, even if it disputes a final
  count, because held reports must not reach the results file.
- **Who may release a held report?** Any clerk, after ringing back. There are no accounts.

## Rules that must always hold

1. No vote is counted twice when reports overlap.
2. Nobody's total falls without a confirmed correction.
3. A held report never reaches the results file.
4. A lead is called unassailable only when it exceeds every possible outstanding vote.
5. No place or area has more votes on the air than it has voters.
6. A call that the clerk was told is saved is never lost, whatever other clerks are doing.

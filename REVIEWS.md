# Reviews

## 2027-01-08, at 1e30840
Two bugs were found, and the second is small. No data was lost, and nobody saw or changed what isn't theirs.

The cases use Atlas, which starts on Monday, March 1, 2027, on weekdays, and is promised for March 24: Design 5 (Ann), then Build 10 (Bo) and Docs 7 (Cy), then Ship 3 (Bo). Ann manages it, and Sam sponsors it.

### Bugs
**1. Two mistakes that are both taken back can move old blame onto a task that never slipped.**

Input: Atlas is promised with a fifth task, Legal 10 (Ann), which has no prerequisites and holds nothing up.
1. On March 1, Bo revises Build to 130, Cy revises Docs to 12, and Bo takes his back. Sam reads "Build: Lost 2", as NOTES.md says.
2. On March 8, Ann revises Legal to 100 (+80), and Bo revises Ship to 1 (0).
3. Ann takes hers back (−82), and then Bo takes his back (+2). The plan is just as it was after step 1.

Right answer: the summary is as it was after step 1, and Ship isn't in it. NOTES.md says that "two mistakes that overlapped both go" and that "blame never moves". The ticket says that the mistake shouldn't count, and that a task with no other moves leaves the list. Ship was never longer than promised, and had no entry when the two days were lost.

What it did: "Where the days went" has only "Ship: Lost 2", and the chart's only move is Ship +2. Build has gone from both. If Bo takes his back before Ann in step 3, the summary is right. Seen in a scene, and with other lengths for Legal on the built server in Chromium.

**2. Two tasks, or two teammates, can have names that look identical.**

Input: Ann adds a task named "Build" followed by U+2800, the blank Braille character. She also adds a teammate named "Bo" followed by it.

Right answer: both are refused. NOTES.md says that names count as the same if they differ only in spacing or invisible characters.

What it did: both were accepted, and the plan shows two rows that read "Build". Only a manager can do this, and hardly by accident.

### For the owner to decide
These four follow from the first open question in NOTES.md, and from its rule for what's left of a take-back. The program does as the notes say, but a sponsor would be misled.

1. **A real slip that's reported while a mistake stands is blamed on the mistaken task, for good.** Bo revises Build to 130, Cy revises Docs to 40 (0), and Bo takes his back (−90). Sam reads "Build: Lost 30", though Build has its promised length, and Docs isn't listed. Only Bo's form and the chart's tooltip hint at this. Should the summary count the days that Docs would have cost without the mistake?
2. **A mistake can invent both a slip and a recovery.** Bo revises Build to 1 (−3), Cy revises Docs to 9 (+2), and Bo takes his back (+1). Sam reads "Docs: Lost 2" and "Build: Won back 2". Without the mistake Docs stays within its slack, and SPEC.md says that such a delay is never blamed.
3. **A later take-back can erase a real slip from the summary.** After case 1, the launch stands 30 days late for a week. Bo then revises Build to 120, Cy cuts Docs back to 7, and Bo takes his back. Sam reads 0 lost, 0 won back and "No task has moved the launch", where Docs lost 30 and won back 30.
4. **A task's own screen can still count a mistake that the summary has left out.** Bo revises Build to 130 and Cy revises Docs to 140, and Ann takes back Build's and then Docs's. The plan is as promised and the summary is empty, but "Effect on the launch" reads +120 days for Build and −120 days for Docs. Should that figure agree with the summary?

The cases in the other two open questions went as the notes say, and do no lasting harm.

### What was tried
- On the built server, 4,800 random calls of every kind of change to a plan, by all three roles, on 60 promised plans. After each, a separate schedule that walks real dates agreed with the launch, the new entry's days and both sums. Refusals changed nothing, finished tasks stayed put, and take-backs restored just one length. Slack was right at the end of each.
- Eight callers at once, with the server killed among them and restarted. A take-back repeated before and after a restart, and with its reply lost. A second server on the same data.
- A stranger, a signed-out caller and an admin outside the team. Staff inviting above their rank, and inviting an existing address in another case.
- Odd names and addresses, years 0 and 9999, entry numbers up to 2^63 − 1, and formulas, quotes and line breaks in the download.
- In Chromium: revising, taking back, finishing, adding, editing and dropping, with half-typed dates, at UTC+14 and UTC−11, and the take-back form at a phone's width. In scenes: an edit overtaken by a revision, and leaving a task with a form open.
- A plan of 299 tasks that each wait for all before them, whose screens opened in under a second. The list of 24 such projects took the server half a second.

Not tried: damaged data files, data from an older release, a real mail relay, and a ledger too long for one reply.

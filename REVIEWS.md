# Reviews

## 2027-01-08, at 1e30840
Two bugs were found, and the second is small. No data was lost, and nobody saw or changed what isn't theirs.

The cases use Atlas, which starts on Monday, March 1, 2027, on weekdays, and is promised for March 24: Design 5 (Ann), then Build 10 (Bo) and Docs 7 (Cy), then Ship 3 (Bo). Ann manages it, and Sam sponsors it.

### Bugs
**1. Two mistakes that are both taken back can move old blame onto a task that never slipped.**

Input: Atlas is promised with a fifth task, Legal 10 (Ann), which has no prerequisites and holds nothing up.
1. On March 1, Bo revises Build to 130, Cy revises Docs to 12, and Bo takes his back. Sam reads "Build: Lost 2", as NOTES.md says.
2. On March 8, Ann revises Legal to 100 (+80), and Bo revises Ship to 1 (0).
3. Ann takes hers back (−82), and then Bo takes his back (+2). The plan is just as it was after step 1.

Right answer: the summary is as it was after step 1, and Ship isn't in it. NOTES.md says that "two mistakes that overlapped both go" and that "blame never moves". The ticket says that the mistake shouldn't count, and that a task with no other moves leaves the list. Ship was never longer than promised, and had no entry when the two days were lost.

What it did: "Where the days went" has only "Ship: Lost 2", and the chart's only move is Ship +2. Build has gone from both. If Bo takes his back before Ann in step 3, the summary is right. Seen in a scene, and with other lengths for Legal on the built server in Chromium.

**2. Two tasks, or two teammates, can have names that look identical.**

Input: Ann adds a task named "Build" followed by U+2800, the blank Braille character. She also adds a teammate named "Bo" followed by it.

Right answer: both are refused. NOTES.md says that names count as the same if they differ only in spacing or invisible characters.

What it did: both were accepted, and the plan shows two rows that read "Build". Only a manager can do this, and hardly by accident.

### For the owner to decide
These four follow from the first open question in NOTES.md, and from its rule for what's left of a take-back. The program does as the notes say, but a sponsor would be misled.

1. **A real slip that's reported while a mistake stands is blamed on the mistaken task, for good.** Bo revises Build to 130, Cy revises Docs to 40 (0), and Bo takes his back (−90). Sam reads "Build: Lost 30", though Build has its promised length, and Docs isn't listed. Only Bo's form and the chart's tooltip hint at this. Should the summary count the days that Docs would have cost without the mistake?
2. **A mistake can invent both a slip and a recovery.** Bo revises Build to 1 (−3), Cy revises Docs to 9 (+2), and Bo takes his back (+1). Sam reads "Docs: Lost 2" and "Build: Won back 2". Without the mistake Docs stays within its slack, and SPEC.md says that such a delay is never blamed.
3. **A later take-back can erase a real slip from the summary.** After case 1, the launch stands 30 days late for a week. Bo then revises Build to 120, Cy cuts Docs back to 7, and Bo takes his back. Sam reads 0 lost, 0 won back and "No task has moved the launch", where Docs lost 30 and won back 30.
4. **A task's own screen can still count a mistake that the summary has left out.** Bo revises Build to 130 and Cy revises Docs to 140, and Ann takes back Build's and then Docs's. The plan is as promised and the summary is empty, but "Effect on the launch" reads +120 days for Build and −120 days for Docs. Should that figure agree with the summary?

The cases in the other two open questions went as the notes say, and do no lasting harm.

### What was tried
- On the built server, 4,800 random calls of every kind of change to a plan, by all three roles, on 60 promised plans. After each, a separate schedule that walks real dates agreed with the launch, the new entry's days and both sums. Refusals changed nothing, finished tasks stayed put, and take-backs restored just one length. Slack was right at the end of each.
- Eight callers at once, with the server killed among them and restarted. A take-back repeated before and after a restart, and with its reply lost. A second server on the same data.
- A stranger, a signed-out caller and an admin outside the team. Staff inviting above their rank, and inviting an existing address in another case.
- Odd names and addresses, years 0 and 9999, entry numbers up to 2^63 − 1, and formulas, quotes and line breaks in the download.
- In Chromium: revising, taking back, finishing, adding, editing and dropping, with half-typed dates, at UTC+14 and UTC−11, and the take-back form at a phone's width. In scenes: an edit overtaken by a revision, and leaving a task with a form open.
- A plan of 299 tasks that each wait for all before them, whose screens opened in under a second. The list of 24 such projects took the server half a second.

Not tried: damaged data files, data from an older release, a real mail relay, and a ledger too long for one reply.

## 2027-01-08, second review, at 301c1d8
Three more bugs were found, all on the page, and the last two are small. Each was seen on the built server in Chromium. The code hasn't changed since the review above, so its bugs still stand. Atlas is the same as there.

### Bugs
**1. A task's name that's typed into "Starts after" or "Holds up", but not picked from the list, is dropped without a word when the form is saved.**

Input: Atlas is promised. Ann presses "Add task", and enters Audit, Cy and 3 days. She types "Build" in "Starts after" and presses Tab, types "Ship" in "Holds up" and presses Tab, gives a reason, and presses "Add to the plan". The two fields still read "Build" and "Ship" as she does, and look just like the other filled fields.

Right answer: Audit waits for Build, holds up Ship and is charged +3, for March 29. Or else the form stops her, or at least doesn't show names that it won't save. A form mustn't show one plan and save another, least of all into a ledger that can't be corrected.

What it did: it saved Audit with no prerequisite, holding up nothing, and charged it 0. The launch stayed on March 24. The only hint was the preview's dates and cost, and nothing said that a field was being ignored.
- Leaving the field with a click does the same as Tab.
- It can end in the wrong blame. If only "Holds up" was missed, and Ann mends that by making Ship wait for Audit, sponsors read "Ship: Lost 3", and that entry can't be taken back.
- In a draft, a new task of 3 days with "Ship" typed in "Starts after" left the launch on March 24, ready to be promised.
- In "Edit" for Docs, typing "Build" in "Starts after" and pressing Save closed the form as if it had worked, and changed nothing. That form showed no preview at all.

**2. A task that was finished on its real last day is said not to count, if the reader's date is behind the owner's.**

Input: a promised project counts every day, and Design runs from January 5 to 9. At 14:07 UTC on January 8, which is January 9 in Auckland, its owner there marks it finished, with the day that the form offers. The task's screen is then opened in London.

Right answer: it's just shown as finished. NOTES.md allows a last day once it has begun in any time zone, and the forecast has counted this one.

What it did: London read "This finished ahead of its dates. The forecast won't count that until it's reopened, and finished on its real last day." That's untrue, and asks for a correct finish to be undone. Auckland saw no such notice. It goes once the reader's date catches up.

**3. A tab that's left open goes on offering yesterday as today for some minutes.**

Input: Atlas starts on January 4, so Design is due on Friday, January 8. Ann opens its screen at 23:59:50 on January 7, and at 00:03 presses "Mark finished". The page's clock was shifted to set this up.

Right answer: the form offers January 8, which needs no entry. NOTES.md says that "today" in a form goes by the reader's own clock.

What it did: it offered January 7 and asked why, and saving that credited Design with a day won back. The date and the credit were both in view. It also offered January 7 a minute after the page's clock had jumped 16 hours into January 8, which was meant to mimic a laptop waking. A real sleep wasn't tried.

### For the owner to decide
In each of these the program does as NOTES.md or README.md says, but someone could be misled or stuck.

1. **A mistyped date stays in the summary for good.** Ann gives Build the date March 10, 2072, and corrects it to 2027. Sam reads that Build lost 11,743 days and won back 11,741. The ticket lets only a revision be taken back, but this is the harm that it set out to stop. Should a date be open to a take-back too?
2. **A manager can move blame with no entry.** Build loses 10 days, and Ann swaps the names of Build and Docs. "Where the days went" then reads "Docs: Lost 10", while the chart says Build. Or she gives Design to Cy, revises it to 15 and takes it over again, and the ledger shows Cy as the owner of her slip, with Ann only as its author. Should renames and new owners leave a trace?
3. **The task that's making the launch late can be missing from the summary, with no take-back involved.** Bo revises Build to 30, Cy revises Docs to 30, and Bo revises Build to 10. Sam reads only "Build: Lost 20", though Build is as promised and the controlling chain runs through Docs. This is the rule that blame never moves.
4. **A draft can move a finished task into the future, and promise it so.** With a start on January 4, Design is finished on January 8. Ann adds Research, of 10 days, which holds it up, and fixes the promise. Design is now "finished" for January 18 to 22, and Cy can't revise Research until Design is reopened. Should a draft refuse that, or the promise warn of it?
5. **A disabled manager silences the warning about a lone one.** With Dee's account disabled and Dee as second manager, Ann's Team screen has no warning and lists Dee like anyone else, though nobody could take over from Ann.

### What was tried
- Data saved by three older releases (28251e9, 4186baa and 39aa0fa). The ledgers came through unchanged, old revisions could be taken back, and an old finished mark stood. Going back to the older release was refused, and lost nothing.
- A data file with a bit flipped, emptied or removed, each of which stopped the server from starting. One that was cut in mid-line started without the later entries, and said so in the log. A data folder reached through a link worked.
- Invitations through a small SMTP relay on the same machine, with a rejected address before a good one, and with the relay down across a restart. Links that were replaced, disabled or withdrawn. ADMIN_EMAIL set to a member's address, and to an invited one.
- A ledger of 6,001 long entries in Chromium: its three parts, their links and search, a bad part number, and its task's history. On a shorter one, sorting, the download, and filters on names with punctuation.
- Forms after a reload, after Back and beside a take-back; a double click on Reopen; the keyboard in the pickers; odd numbers; and reasons and names of only Unicode spaces. The add, edit and drop forms on a dense plan of 299 tasks answered in about a tenth of a second.
- A screen left open while its reader was taken off the team or disabled, Back after signing out, and settings left open while another manager made the promise.

Not tried: a relay with TLS or a login, a release's backup tool, and any browser but Chromium.

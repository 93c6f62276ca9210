# Notes

## Open questions
None.

## Rules that always hold
Anyone with an account can start a project, and is its manager. Roles belong to a project, and the site's admins and staff get nothing extra in one.

| In a project | Manager | Contributor | Sponsor | Anyone else |
|-|-|-|-|-|
| See anything of it | yes | yes | yes | no |
| Own a task | yes | yes | no | no |
| Revise a task's length or last day, finish it or reopen it | any task | their own | no | no |
| Take back a revision | any | one that they made, of a task that's still theirs | no | no |
| Change the tasks, their "not before" dates, the team or the settings, or fix the promise | yes | no | no | no |

1. Nobody does more in a project than that table allows, so only a task's owner or a manager can revise it.
2. The recorded slips and recoveries add up exactly to the launch's distance from its promised date, even when two owners report at once. So does the summary.
3. A delay that leaves the launch unmoved is never blamed. Each entry records just how far its own change moved the launch, and a revision that was taken back makes no difference to the summary. README.md has the limit for older data.
4. A revision is never charged more days than the task grew by, or credited with more than it shrank by. Adding or dropping a task moves the launch by at most its length plus its wait, which is the days that its date holds it beyond its prerequisites, or beyond the project's start.
5. Once there's a promise, no task is added or dropped, and no length, date or prerequisite changes, without exactly one entry. That names the task, its owner and whoever changed it, and says just what changed. A refused change saves nothing, and time passing neither moves the forecast nor makes an entry.
6. An addition changes no other task, except that those its entry names now wait for it.
7. A take-back gives the task just the length that it had before that revision, and changes no other length, date or prerequisite. No revision is taken back twice, or after its 24 hours.
8. A promise is the plan as it stood when it was made. It's never changed or deleted, and nor is an entry in the ledger.
9. After the promise, a finished task's dates never move until it's reopened.
10. Every task starts on the first day that both its prerequisites and its date allow, and none waits for itself, however indirectly.
11. Every task has an owner on the team, and every project has a manager.
12. Apart from an admin named in the server's settings, nobody gets an account without an invitation.
13. A form never saves prerequisites other than those that it shows.

## Other rules

### People and names
- No screen suggests creating an account.
- People are put on a team by email address, and see the project once they sign in with it. No email is sent, and everyone on a team sees the others' addresses. The Team screen tells a manager that staff must invite anyone who has no account, but not who that is.
- An address that a team would refuse as malformed can't be invited either. If it has letters outside ASCII, both refusals say that those aren't supported. An account that already has such an address can sign in, but can't be put on a team.
- A team has up to 100 people, and no two share a name or an address. A manager can't remove herself, or change her own role or address. Someone who owns a task can't be removed or made a sponsor until it's given to someone else.
- A project may have several managers, who count whether or not they have an account. If it has just one, her Team screen says that nobody could take over if she left, and suggests making a second.
- Names count as the same if they differ only in case, spacing or invisible characters, and the blank Braille character, U+2800, is a space. Letters from different scripts still differ, even if they look alike. No task, teammate, project or account can be given a name that shows as blank. A saved name that would now be refused stays, and stops no other edit.
- Anyone can archive a project, which only tucks it away in their own list. That list has 24 projects to a page, with the archived ones last.

### Days and dates
- The manager chooses which days count in each project: Monday to Friday, or every day. Lengths, slips and the launch's distance from its promise are all in those days. Public holidays aren't known.
- A date has passed once it's over in every time zone, and is in the future until it has begun in one. "Overdue" goes by the reader's own clock, and a form that offers today reads that clock as it opens.
- A task starts on the day after its last prerequisite ends, or with the project if it has none, or on its "not before" date if that's later. The launch is on the day that the last task ends.
- A "not before" date can be from 2000 to 2100. One that doesn't count means the next day that does.
- A manager may set or clear a date or a prerequisite so that an unfinished task lands in the past.

### The plan and the promise
- A plan has up to 300 tasks, each of 1 to 999 days, and no two share a name.
- Until its promise a project is a draft, which records nothing and can be deleted. A promise needs a task, and a launch date that hasn't passed. It fixes the start date and the days that count too. A new promise takes a new project.
- A promise is stopped if the tasks or the calendar have changed since they were shown. So is deleting a draft, if anything in it has. The manager can look, and press again.
- The forms that add, edit, revise or finish a task, or take back a revision, show its resulting dates and the cost before saving.
- While "Starts after" or "Holds up" has text that wasn't picked from its list, the form isn't saved, says so beside that field, and keeps what was entered. Spaces alone don't count.
- Each task that a new one holds up gains it as a prerequisite. After the promise the add form offers today as its date, and the entry gives that date and names those tasks wherever it's shown or downloaded.
- An addition is refused if it makes a circle, or names a task that's no longer in the plan. If it would cost more than rule 4 allows, the manager is told to change the held-up tasks' prerequisites first. One that reorders old work within that cost is accepted.
- After the promise, setting, moving or clearing a task's date is one entry with the old and new dates, even if the task doesn't move. An edit that changes its prerequisites too is refused.
- When a task is dropped, those that waited for it wait for its prerequisites instead. They don't inherit its date. A promised plan's only task can't be dropped.

### Revising a task
- A revision can give a task's last day in place of its length. A last day that doesn't count means the previous one that does. The length is counted from the task's start as it stands when saved, and is what's kept, so the last day moves if the start does.
- After the promise, a revision by date is refused while an unfinished task that this one waits for, however indirectly, has a last day that has passed. That holds even if a finished task lies between them, and the refusal names one that's first in line. Any revision that shortens a task to end on a passed day is refused too, unless it comes with finishing the task. A draft refuses neither.

### Finished tasks
- Finishing a task takes its last day, in a draft too. That can't be in the future or before its start, and its direct prerequisites have to be finished, though earlier ones needn't be. If the length changes, that's a revision, which is saved with the mark or not at all. Otherwise there's no entry or reason.
- After the promise, a finished task can't be revised, dropped or held up, or have its date or prerequisites edited, or a revision taken back. Any other change that would move it, either way, is refused and names it. It can be renamed, reassigned or reopened with no entry, and a task that it waits for can be dropped if that doesn't move it.
- A task stays finished even if its prerequisites are unfinished or its dates are still to come. Its screen says that it "finished ahead of its dates" only while its last day hasn't begun in any time zone.

### Taking back a revision
- Only a revision can be taken back, and only while it's its task's latest entry, even if the task then ends on a day that has passed. One that came with finishing a task can be taken back once that's reopened. Whoever made it is known by their address.
- A task's history offers it until the 24 hours are up by the reader's clock, and the server goes by its own. The form warns if the take-back's line wouldn't cancel the revision's.
- A take-back is one more entry, which says which entry was taken back, and from what length to what, and has the days that the launch really moved. The revision stays, and is marked as taken back wherever it's listed or downloaded.
- The summary is the chart, "Lost", "Won back", "Where the days went" and "Effect on the launch". It counts every other change, in its order and with the lengths, dates and prerequisites that it was saved with, for the days that it would have moved the launch without the revisions that were taken back. It counts even if it would then have been refused.
- The ledger, the download and the histories keep the days that were recorded. If a task's effect differs from its history's sum, its screen gives both and says why.
- Where README.md's limit for older data applies, what a revision and its take-back don't cancel counts as one move of its task, at the take-back. That first cancels any opposite days that are left of such mistakes that overlapped it, the latest first.

### The ledger
- Of two overlapping delays, the one that's saved first pays, and the second is charged only what it adds. Without a take-back, that blame never moves. If A slips five days, B grows into the room that this made, and A shrinks back, the launch is still five days late and the ledger still charges A.
- Every entry needs a reason. Entries keep the names that they were written with. If one edit changes a task's prerequisites or date along with its name or owner, its entry has the new ones.
- Wherever a screen names an entry's author, the entry's saved address is beside the name, unless a present teammate has both that name, spelled exactly so, and that address. The download always has both.
- A ledger has no limit. One of over about 2 MB, which is thousands of ordinary entries, is shown, searched and downloaded a part at a time. The totals still cover all of it.

### The forecast
- The controlling chain may begin at a task that only its date holds back, and then says so. If a prerequisite ends just as that date comes, the chain goes on through the prerequisite. If several chains tie for the launch, one is shown, and the other tasks without slack are named under it.
- A task whose last day has passed is shown as overdue until it's revised or marked finished. The forecast's notice names up to five, in the order that they were due, and counts the rest.
- The notice gives the launch, and its distance from any promise, if no unfinished task ended before the reader's today, or the next day that counts. Each pushes back the unfinished tasks that wait for it. Finished ones stay put, and pass no delay on.
- If that launch misses the promise, a headline or a project's card that would say on time or early says "At risk". The forecast's figures stay.

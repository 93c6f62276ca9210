# Notes

## Open questions
None.

## Rules that always hold
Anyone with an account can start a project, and is its manager. Roles belong to a project. The site's admins and staff get nothing extra in one, and can't appoint its manager.

| In a project | Manager | Contributor | Sponsor | Anyone else |
|-|-|-|-|-|
| See the forecast, plan, ledger and team | yes | yes | yes | no |
| Own a task | yes | yes | no | no |
| Revise a task's length or last day, finish it or reopen it | any task | their own | no | no |
| Take back a revision | any | one that they made, of their own task | no | no |
| Change the tasks, their "not before" dates, the team or the settings, or fix the promise | yes | no | no | no |

1. Only a task's owner or a manager can revise it.
2. The recorded slips and recoveries add up exactly to the launch's distance from its promised date, even when two owners report at once.
3. A delay that leaves the launch unmoved is never blamed. Each entry records just how far its own change moved the launch. The summary judges that without the revisions that were taken back.
4. A revision is never charged more days than the task grew by, or credited with more than it shrank by. Adding or dropping a task moves the launch by at most its length plus its wait, which is the days that its date holds it beyond its prerequisites, or beyond the project's start.
5. Once there's a promise, no length, date or prerequisite changes without one entry, which names the task, its owner and whoever changed it, and says just what changed. Time passing makes none.
6. A promise is the plan as it stood when it was made. It's never changed or deleted, and nor is an entry in the ledger.
7. Every task starts on the first day that both its prerequisites and its date allow, and none waits for itself, however indirectly.
8. Every task has an owner on the team, and every project has a manager.
9. Nobody outside a project's team can see anything of it.
10. Apart from an admin named in the server's settings, nobody gets an account without an invitation.
11. Adding a task to a promised plan makes exactly one entry, against that task, for just the days that the launch moved, and never more than its length plus its wait. A refused addition changes nothing.
12. An addition changes no other task, except that those its entry names now wait for it.
13. After the promise, a finished task's dates never move until it's reopened.
14. A take-back gives the task just the length that it had before that revision, and changes no other length, date or prerequisite.
15. No revision is taken back twice, or after its 24 hours.
16. A form never saves prerequisites other than those that it shows.
17. A revision that was taken back makes no difference to the summary, which still adds up exactly to the launch's distance from its promise. README.md has the limit for older data.

## Other rules
- Staff and admins invite people, and no screen suggests creating an account. An account from before that rule still works.
- Invited people are trusted. There's no quota on what they save, being put on a team needs no consent, and only a manager can take someone off one.
- A project may have several managers. If it has just one, her Team screen says that nobody could take over if she left, and suggests making a second. A manager counts whether or not they have an account.
- Managers are trusted to rename people and tasks, and to give a task to someone else, without an entry.
- The manager chooses which days count in each project: Monday to Friday, or every day. Lengths, slips and the launch's distance from its promise are all in those days. Public holidays aren't known.
- A date has passed once it's over in every time zone, and is in the future until it has begun in one. "Overdue" goes by the reader's own clock, and a form that offers today reads that clock as it opens.
- A manager can give any task a "not before" date from 2000 to 2100, even one that has passed. A date that doesn't count means the next that does. After the promise the add form offers today, and an addition's entry gives its date.
- After the promise, setting, moving or clearing a task's date is one entry with the old and new dates, even if the task doesn't move. An edit that changes its prerequisites too is refused.
- A revision can give a task's last day in place of its length. A last day that doesn't count means the previous one that does. The length is counted from the task's start as it stands when saved, and is what's kept, so the last day moves if the start does.
- After the promise, a revision by date is refused while an unfinished task that this one waits for, however indirectly, has a last day that has passed. The refusal names one that's first in line. Any revision that shortens a task to end on a passed day is refused too, unless it comes with finishing the task. A draft refuses neither.
- A manager may clear a date or a prerequisite so that an unfinished task lands in the past. It then shows as overdue.
- A revision can be taken back for 24 hours after it was saved, while it's its task's latest entry, even if the task then ends on a day that has passed. No other entry can, and nor can a take-back. Whoever made a revision is known by their address. Once its task is no longer theirs, only a manager can take it back.
- A take-back is refused if its task is finished, or if it would move a finished one. A revision that came with finishing a task can be taken back once that's reopened. A task's history offers it until the 24 hours are up by the reader's clock, and the server goes by its own.
- A take-back is one more entry, which says which entry was taken back, and from what length to what. The revision stays, and is marked as taken back wherever it's listed or downloaded.
- The summary, which is the chart, "Lost", "Won back", "Where the days went" and "Effect on the launch", reads as if each revision that was taken back had never been made. Every other change keeps its order and the lengths, dates and prerequisites that it was saved with, and counts for the days that it would then have moved the launch. It counts even if it would then have been refused.
- The ledger, the download and the histories keep the days that were recorded, so a take-back's line has the days that the launch really moved. If a task's effect differs from its history's sum, its screen gives both and says why.
- A revision can't be left out in that way if it's followed by a relink or a drop that an older release saved. What it and its take-back don't cancel then counts as one move of its task, at the take-back. That first cancels any opposite days that are left of such mistakes that overlapped it, the latest first.
- The take-back form warns if its line wouldn't cancel the revision's.
- Finishing a task takes its last day, in a draft too. That can't be in the future or before its start, and its direct prerequisites have to be finished. If the length changes, that's a revision, which is saved with the mark or not at all. Otherwise there's no entry or reason.
- After the promise, a finished task can't be revised, dropped or held up, or have its date or prerequisites edited. Any other change that would move it, either way, is refused and names it. It can be renamed, reassigned or reopened with no entry, and a task that it waits for can be dropped if that doesn't move it.
- A task that's reopened behind a finished one stops the tasks after that one being revised by date, once its last day has passed. It doesn't stop them being finished, or push them back in the overdue notice.
- A finished mark from before these rules stands, even if the task's prerequisites are unfinished or its dates are still to come.
- A finished task's screen says that it "finished ahead of its dates" only while its last day hasn't begun in any time zone.
- The forms that add, edit, revise or finish a task, or take back a revision, show its resulting dates and the cost before saving.
- Without a take-back, blame never moves. If A slips five days, B grows into the room that this made, and A shrinks back, the launch is still five days late and the ledger still charges A.
- Of two overlapping delays, the one that's saved first pays. The second is charged only what it adds.
- After the promise, a manager can still add a task, drop one or change its prerequisites. Each is recorded against that task, as a revision is.
- A promise is made once. A new promise takes a new project.
- A task starts on the day after its last prerequisite ends, or with the project if it has none, or on its date if that's later, even if that day has passed. The launch is on the day that the last task ends.
- People are put on a team by email address, whether or not they have an account yet. The Team screen tells a manager that staff must invite anyone who has none, but not who that is. They see the project once they sign in with that address.
- An address that a team would refuse as malformed can't be invited either. If it has letters outside ASCII, both refusals say that those aren't supported. An older account or an ADMIN_EMAIL with such an address can sign in, but can't be put on a team.
- No email is sent when someone is added. Everyone on a team sees the others' addresses.
- A team has up to 100 people, and no two share a name or an address. A manager can't remove herself, or change her own role or address.
- Someone who owns a task can't be removed or made a sponsor until it's given to someone else.
- A plan has up to 300 tasks, each of 1 to 999 days, and no two share a name.
- Names count as the same if they differ only in case, spacing or invisible characters. Letters from different scripts still differ, even if they look alike.
- The blank Braille character, U+2800, counts as a space. No task, teammate, project or account can be given a name of only spaces and invisible characters. A saved name that would now be refused stays, and stops no other edit.
- As a manager adds a task, she can choose any tasks that it holds up, and each gains it as a prerequisite. The form shows the cost first, and the entry names those tasks wherever it's shown or downloaded.
- While "Starts after" or "Holds up" has text that wasn't picked from its list, the form isn't saved, says so beside that field, and keeps what was entered. Spaces alone don't count.
- An addition is refused if it makes a circle, or names a task that's no longer in the plan. After the promise it's also refused if it would move the launch by more than its length plus its wait, and she's told to change the held-up tasks' prerequisites first. One that reorders old work at no more than that cost is accepted.
- When a task is dropped, those that waited for it wait for its prerequisites instead. They don't inherit its date.
- A promise needs a task, and a launch date that hasn't passed. It fixes the start date and the days that count too. Until then the project is a draft, which records nothing and can be deleted.
- A promise is stopped if the tasks or the calendar have changed since they were shown. So is deleting a draft, if anything in it has. The manager can look, and press again.
- Every entry needs a reason. Entries keep the names that they were written with. If one edit changes a task's prerequisites or date along with its name or owner, its entry has the new ones.
- Wherever a screen names an entry's author, the entry's saved address is beside the name, unless a present teammate has both that name, spelled exactly so, and that address. The download always has both.
- A ledger has no limit. One of over about 2 MB, which is thousands of ordinary entries, is shown, searched and downloaded a part at a time. The totals still cover all of it.
- A promised plan's only task can't be dropped.
- The controlling chain may begin at a task that only its date holds back, and then says so. If a prerequisite ends just as that date comes, the chain goes on through the prerequisite.
- If several chains tie for the launch, one is shown, and the other tasks without slack are named under it.
- The forecast moves only when someone changes the plan, and never just because time has passed.
- A task whose last day has passed, by the reader's own clock, is shown as overdue until it's revised or marked finished.
- The forecast's notice names up to five overdue tasks, in the order that they were due, and counts the rest. It gives the launch, and its distance from any promise, if no unfinished task ended before the reader's today, or the next day that counts. Each pushes back the unfinished tasks that wait for it, and finished ones stay put.
- If that launch misses the promise, a headline or a project's card that would say on time or early says "At risk". Nothing is recorded, and the forecast's figures stay.
- Anyone can archive a project, which only tucks it away in their own list. That list has 24 projects to a page, with the archived ones last.

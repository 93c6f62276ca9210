# Notes

## Open questions
The brief leaves these open. Each says what the app does today.

**These can do harm, so settle them before a release.**
- **How much may one account save?** There's no limit, and anyone may join. One account can fill a 512 MB server in under a minute, and other people's saves are then soon refused too. Nobody can delete a promised project to make room. The alternatives are joining by invitation only (share/joining.stet), or a quota and a way for an admin to remove a project.
- **Must someone agree to be on a team?** No, and they can't leave. A stranger's projects can bury theirs until each is archived. The alternative is an invitation to accept.
- **Who pays for work that's put into the middle of a chain?** The task that's made to wait for it. If a 3-day Audit is added beside Ship, and Ship is then made to wait for it, Ship and its owner are charged 3 days and Audit none. The alternative is to say what a new task holds up as it's added, and charge it.
- **May a revision contradict what has happened?** Yes. A task can be cut to fewer days than have gone by, and be credited. A task that grows pushes back even the finished tasks after it, and is charged. The alternative is to pin a finished task's dates, and refuse an unfinished one's end in the past.
- **Is a manager trusted with the names in the ledger?** Yes. She can take a teammate's name for a while, so that her entry reads "by Bo". Its true address is only in the tooltip and the download. She can also give a task to someone just before it slips, with no entry. The alternative is to record renames and new owners.
- **What if a project's only manager has left?** Nobody can take over, since the site's admins get nothing in a project. Owners can still revise. The alternative is to let an admin appoint a manager.
- **May an address have letters outside ASCII?** The server lets émile@example.com join, but a manager can't put it on a team. Allowing that needs a rule for which spellings are the same person. The alternative is to refuse it at joining too.

**The rest:**
- **Is a day a calendar day or a working day?** The manager chooses for each project: Monday to Friday, or every day. Lengths, slips and the launch's distance from its promise are all counted in those days. Public holidays aren't known.
- **Does blame ever move afterward?** No. If A slips five days, B then grows into the room that this made, and A shrinks back, the launch is still five days late and the ledger still charges A. B's delay left the launch unmoved, so it's never blamed. The controlling chain shows that B now holds the launch.
- **When two overlapping delays arrive together, who pays?** The one that's saved first. The second is charged only what it adds.
- **May the plan change after the promise?** Yes. A manager can add a task, drop one or change its prerequisites. Each is recorded against that task, as a revision is.
- **Can a promise be made again?** No. A new promise takes a new project.
- **Is there only one manager?** A manager can make others managers too, so that a project outlasts her holiday.

## Rules that always hold
Anyone with an account can start a project, and is its manager. Roles belong to a project, and the site's admins and staff get nothing extra in one.

| In a project | Manager | Contributor | Sponsor | Anyone else |
|-|-|-|-|-|
| See the forecast, plan, ledger and team | yes | yes | yes | no |
| Own a task | yes | yes | no | no |
| Revise a task's length, or mark it finished | any task | their own | no | no |
| Change the tasks, team or settings, or fix the promise | yes | no | no | no |

1. Only a task's owner or a manager can revise it.
2. The recorded slips and recoveries add up exactly to the launch's distance from its promised date, even when two owners report at once.
3. A delay that leaves the launch unmoved is never blamed. Each entry records just how far its own change moved the launch.
4. A revision is never charged more days than the task grew by, or credited with more than it shrank by. Adding or dropping a task moves the launch by at most its length.
5. Once there's a promise, no length or prerequisite changes without an entry, which names the task, its owner and whoever changed it, and says just what changed.
6. A promise is the plan as it stood when it was made. It's never changed or deleted, and nor is an entry in the ledger.
7. No task starts before its prerequisites have finished, and none waits for itself, however indirectly.
8. Every task has an owner on the team, and every project has a manager.
9. Nobody outside a project's team can see anything of it.

## Other rules
- A task starts on the day after its last prerequisite ends, or with the project if it has none, even if that day has passed. The launch is on the day that the last task ends.
- People are put on a team by email address, whether or not they have an account yet. They see the project once they sign in with that address.
- No email is sent when someone is added. Everyone on a team sees the others' addresses.
- A team has up to 100 people, and no two share a name or an address. A manager can't remove herself, or change her own role or address.
- Someone who owns a task can't be removed or made a sponsor until it's given to someone else.
- A plan has up to 300 tasks, each of 1 to 999 days, and no two share a name.
- Names count as the same if they differ only in case, spacing or invisible characters. Letters from different scripts still differ, even if they look alike.
- When a task is dropped, those that waited for it wait for its prerequisites instead.
- A promise needs a task, and a launch date that hasn't passed. It fixes the start date and the days that count too. Until then the project is a draft, which records nothing and can be deleted.
- A promise is stopped if the tasks or the calendar have changed since they were shown. So is deleting a draft, if anything in it has. The manager can look, and press again.
- Every entry needs a reason. Renaming a task or giving it to someone else makes no entry, and earlier entries keep the names that they were written with. If the same edit changes its prerequisites, that entry has the new name and owner.
- A ledger has no limit. One of over about 2 MB, which is thousands of ordinary entries, is shown, searched and downloaded a part at a time. The totals still cover all of it.
- A promised plan's only task can't be dropped.
- If several chains tie for the launch, one is shown, and the other tasks without slack are named under it.
- The forecast moves only when someone changes the plan, and never just because time has passed. Marking a task finished doesn't change its length.
- A task whose last day has passed, by the reader's own clock, is shown as overdue until it's revised or marked finished.
- Anyone can archive a project, which only tucks it away in their own list. That list has 24 projects to a page, with the archived ones last.

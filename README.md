# Milestone Slip Ledger

A project forecast that records which task cost the launch each lost day, and which won days back.

A **manager** puts people on a project's team, enters its tasks, and fixes the plan as the promise. If she adds work later, she says which tasks it holds up, and it's charged the days that it costs. She can give any task a "not before" date. **Owners** revise a task's length or its last day, and finish it on the day that it really ended. They see the dates and the cost before they save, and have 24 hours to take back a mistyped revision, after which the summary reads as if it had never been made. **Sponsors** see the forecast, the chain of tasks that controls it, what overdue work would mean for it, and a ledger of every day lost and won back, with the reasons. [NOTES.md](NOTES.md) has the rules.

    stet run --watch       # serves it at http://127.0.0.1:8081, and prints each mail that it would send
    stet test --scripts    # needs Node 22.15 or later, Python 3 and Chromium
    stet prove
    stet release           # writes the server, with the page in it, to out/

## From an empty server to a signed-in manager
Joining is by invitation only, so the first account comes from the server's settings.

1. Start the server with an admin. Locally that's the line below, which serves http://127.0.0.1:8080. Online, give it those two settings and the ones for mail, under "Putting it online".

       ADMIN_EMAIL=admin@example.com ADMIN_PASSWORD=a-long-password stet run

2. Sign in as that admin, open **People**, and invite the manager by her name and address. The role "member" is enough.
3. She opens the link in her invitation, chooses a password and signs in. Locally no mail is sent, and the link is printed in the terminal.
4. She presses **New project**, and is its manager. She can put anyone on its team, and staff or an admin have to invite those who have no account.

An older server's accounts keep working. If it has no admin to invite more, set ADMIN_EMAIL to an address that has no account there.

## Limits
- **Invited people are trusted.** There's no quota, so one account can fill the server, and being put on a team needs no consent.
- **Admins get nothing in a project,** and can't appoint its manager. If its only manager leaves, nobody can take over.
- **Managers are trusted** to rename people and tasks, and to reassign tasks, without an entry.
- **A disabled manager still counts as one,** so the Team screen may not warn that nobody could take over.
- **A mistyped "not before" date can't be taken back.** It can be corrected, but both moves stay in the summary.
- **A draft can move a finished task,** even into the future, and be promised like that.
- **An older revision's take-back can leave days with its own task,** though another task slipped. That happens only if the revision is followed by a drop or a change of prerequisites that an older release saved, without recording what it replaced.

## What's proved, and what's tested
These are **proved** for every mutation, and are also checked as each change is saved:
- Only a task's owner or a manager can revise, finish or reopen it, and only a manager can change its date, the rest of the plan, the team or the settings.
- A project's saved entries add up exactly to the launch's distance from its promised date.
- Each entry has just the days that its own change moved the launch, so a delay that left it unmoved is charged nothing.
- No revision or take-back is charged more days than its task grew by, or credited with more than it shrank by. New prerequisites or a new date have no such limit.
- After the promise, adding or dropping a task moves the launch by at most its length plus the days that it waits for its date. Counting that wait is only tested. An addition is kept within the limit by a check on every call, which refuses it otherwise.
- Once there's a promise, no task is added or dropped, and no length, date or prerequisite changes, without exactly one entry.
- That entry has the right task, title, owner, author and time, and says just what changed. No other task's length, date or prerequisites change with it, except to wait for an added task or close the chain around a dropped one.
- A take-back gives its task just the length that the revision's entry says it had before, and changes no other length, date or prerequisite.
- Only a revision is taken back, and only while it's its task's latest entry. None is taken back twice, after its 24 hours, or by anyone but a manager or an author who still owns the task.
- An addition to a promised plan changes nothing about any other task, except that those whose titles are in its entry now wait for it.
- After the promise, a finished task isn't dropped, and its first and last days don't move, until it has been reopened. A change that makes an entry is kept to this by a check on every call, which refuses it otherwise.
- A new promise is the plan as it stood, with that plan's launch date. A promise is never changed or deleted, and nor is an entry.
- Every prerequisite is in the plan, and no task waits for itself, however indirectly.
- Every task has an owner on the team who isn't a sponsor, and every project has a manager. No two teammates share an id or an address.

These are **proved** of what the server sends:
- The forecast's days late are the distance between its two dates, and each of its tasks starts on the first day that its prerequisites and its date allow.
- Its controlling chain runs to the launch with no gap, from the start or from a task that only its date holds back. Each of its other tasks waits for the one before, and no task ends after it.
- Each balance in the ledger's table is the one before plus that line's move, starting from 0. Its last line has the forecast's days late and launch date.
- The chart's last move ends on the forecast's days late. Its other figures, and that it leaves out what was taken back, are only tested.
- "Where the days went" adds up to the forecast's days late. Each task there has just the days that the summary counts for its own entries (see below), and a task with none isn't listed.
- Each entry that's sent for a list or the ledger's table has its saved author's name and address, and says truly whether a present teammate has both.
- A reply of the ledger's lines stops once it has about 2 MB of text, and only then says that it has left earlier ones out.
- Someone who isn't on a team, and asks for its heading, team, forecast, overview or ledger, is told just what an empty server would tell them. The compiler checks that no query can open a project's rows without the same test of the team.

These are **proved** of the functions that work them out:
- Each task starts on its date or just as the last of its prerequisites ends, whichever is later, and the launch is when the last task ends.
- Each task in the controlling chain waits for the one before, and their lengths add up to the days from the chain's start to the launch.
- For the overdue notice, finished tasks stay put, and each other task ends as soon as its plan, today and its prerequisites allow. The notice's launch is never before the forecast's, or before today while a task is unfinished. That it's no later than the last of those ends is only tested.
- The forecast's summary counts nothing for a revision that was taken back. It counts any other change at the days in its entry, unless that was made between such a revision and its take-back.
- A new task holds up just the tasks that were chosen, in a draft too, and never brings the launch forward.
- Signing up without an invitation is always refused, and makes no account and sends no code.
- Sorting a plan by its prerequisites loses no task, and fails only if they can't all be met.

**Where the proofs stop.**
- They don't say what the summary counts for a change that was made while a mistake stood, or that it counts nothing for the take-back itself. Both are only tested, so a slip there would still add up, but blame the wrong task.
- They take Stet's store and sign-in at their word, including that changes are saved one at a time.
- They say nothing of a call that panics or runs out of memory.
- They rely on the saved plans being in order and the sums being right (src/valid.stet). That's proved of each change, and **checked at a start** for rows that another release saved. Nothing checks afterward what an older entry says.
- They count in a project's own days, and take the calendar's word for which dates those are.

The rest is **only tested.** That includes:
- **Changes:** that a permitted one is accepted and saved as it was asked for, and that a promise or a deletion is of the draft that was shown.
- **Dates:** which are working days, have passed or are in the future; the length that a last day comes to; slack; the date that a form offers; and when a project is "At risk".
- **Refusals:** of a last day, of a cut into the past, of a finish, of an edit that wouldn't move a finished task, of a name that's blank or that another task or teammate has, of a form with a name that wasn't picked, and of an invitation to an address that no team would take. Also that a stranger's writes give nothing away.
- **Take-backs:** who is offered one, which lines are marked as taken back, and that the summary finds the right revision by its number.
- **What's shown:** that a line has its saved entry's days, task, owner and reason; one task's history, its sum and its effect on the launch; the order of the totals; the list of projects; and all that the screens and the download show.

The rules about an account's name, address and archive, and that only staff or an admin add an account, are **checked on every save,** and tested, but not proved. So is the rule that rewinding a new entry gives the schedule as it was, which the summary relies on.

One scene draws a plan and then a history of additions that may hold up other tasks, drops, relinks, dates, new owners, revisions, take-backs, finishes and reopenings, by everyone on the team, as weeks go by. Another draws revisions and take-backs close together, and a third draws every kind of change while mistakes stand. Each compares what the server accepts and shows with a plain model. There are also scenes for several people reporting at once, screens that are out of date, lost replies, crashes and strangers. The scripts in test/ give the built server the largest plan, with dates and without, and a ledger of 120 MB, which grows to twice that between a revision and its take-back. A read still goes through the figures of every entry, so it slows as a ledger grows. The forecast and a task's screen also measure the plan again for each entry that was made while a mistake stood. On the densest plan, 2,000 of those add about 0.4 s.

## Reading the code
- share/ has the plan, the schedule, the calendar and what overdue work would mean, as plain functions that both sides use.
- src/ is the server. Start with project.stet and rules.stet, then access.stet, and recording.stet. planning.stet adds, edits and drops tasks, revisions.stet revises and finishes them, take_backs.stet undoes a revision, and causes.stet judges whether an entry is true. counting.stet leaves what was taken back out of the summary, by walking a plan (past.stet) back through the entries (rewinding.stet). The tests share the project in cast.tests.
- share/proofs/ and src/proofs/ have lemmas, which a reader can skip.
- site/ is the page, which starts in site/src/app.stet.

The page uses Stet's look, data table, dialogs, toasts, menus, tooltips, MultiSelect and icons. It leaves out tabs, since each section is a link with its own address; extra/sortable, since prerequisites decide the order; extra/tree_view, since a task can have several prerequisites; and extra/zoomable, since the timeline is a column of the table. Stet has no charts, so those are drawn with CSS.

## Putting it online
Stet's pages are experimental, and `stet doc KNOWN.pages` lists their known bugs.

An invitation is a mailed link, so nobody can be invited until the server can send mail, or has SMTP=log to print it. The site's staff can invite people and disable them. Its admins also give those roles, and can demote or disable each other. Neither can see a project unless they're on its team.

For a hosting service, run `stet release --verify --target x86_64-linux-gnu` and then `stet deploy docker`, which adds a Dockerfile and out/backup. Ship everything in out/, and give it these settings. `stet doc DEPLOY BACKUPS` has the rest.
- HOST=0.0.0.0 serves other machines, and PORT is 8080 by default. HOSTS lists the names that people call it by, separated by commas, such as notes.example.com or a router's nas.lan or nas.fritz.box. The server refuses any other, apart from an address or a local name such as localhost.
- STET_BEHIND_PROXY=https says that a proxy in front of it handles TLS. With no proxy, as on a local network, set it to `none`. Passwords and cookies then travel unencrypted.
- DATA is the folder that it saves in, which has to be on a disk that lasts. After the first start, set DATA_THERE=1, so that it won't start empty if that disk is missing. Back it up with `out/backup --from FOLDER --to NEW_FOLDER`, and never with cp.
- ADMIN_EMAIL and ADMIN_PASSWORD add an admin. Use an address that's yours, since its mail can reset the password, and keep it to ASCII, or no team can take it. If no admin can sign in, a new address adds another.
- SMTP is the mail relay's HOST:PORT, and SMTP_LOGIN is user:password@HOST if it needs a login. MAIL_FROM is the sender's address, and SITE_URL is where a mail's links lead.

# Milestone Slip Ledger

This is a web app that forecasts a project's launch. It records which task cost the launch each lost day, and which won days back, so that a manager can explain where the time went.

- A **manager** puts people on a project's team, enters its tasks, and fixes the plan as the promise. She can still add or drop a task after that, or change its prerequisites or its "not before" date, and each such change is recorded with the days that it cost.
- An **owner** revises a task's length or its last day, and finishes it on the day that it really ended. A mistyped revision can be taken back for 24 hours, and the summary then reads as if it had never been made.
- A **sponsor** sees the forecast, the chain of tasks that controls it, what overdue work would mean for it, and a ledger of every day lost and won back, with the reasons.

[SPEC.md](SPEC.md) is the owner's brief, and [NOTES.md](NOTES.md) has the rules.

## An example, from an empty server to a late launch
In this example you play four people in one browser. To sign out, use the menu under your name.

1. Start the server with an admin, since everyone else joins by invitation. It saves its data in data/.

       ADMIN_EMAIL=admin@example.com ADMIN_PASSWORD=a-long-password stet run

2. Open http://127.0.0.1:8080, and sign in with that address and password. Under **People**, invite Ann at ann@example.com, Bo at bo@example.com and Sam at sam@example.com, all as members. Then sign out.
3. No mail is sent from your own machine, so the terminal prints the three invitations. Open the link in each, and set a password of at least 8 characters.
4. Sign in as Ann, and press **New project**. Call it Atlas, have work start on March 1, 2032, and leave the days that count as Monday to Friday. Creating it makes her its manager.
5. Under **Team**, add Bo as a contributor and Sam as a sponsor, with the addresses that they were invited at.
6. Under **Plan**, press **Add task** for each of these. In "Starts after", pick each task from the list.

   | Task name | Owned by | Length in working days | Starts after |
   |-|-|-|-|
   | Design | Ann | 5 | |
   | Build | Bo | 10 | Design |
   | Docs | Ann | 7 | Design |
   | Ship | Bo | 3 | Build and Docs |

7. The draft would launch on March 24, 2032. Press **Fix as the promise**, and then **Promise it**.
8. Open Docs, enter a new length of 9, give the reason "More screens", and press **Save revision**. Docs had 3 days of slack, so the launch doesn't move.
9. Sign in as Bo, open Build, and revise it to 14 for "Parts came late". Before he saves, the form says that this would cost the launch 4 working days.
10. Sign in as Sam, and open Atlas. The headline is "4 working days late", and he reads these figures under it.

    | Forecast launch | Promised | Lost | Won back |
    |-|-|-|-|
    | Mar 30, 2032 | Mar 24, 2032 | 4 days | 0 days |

    "Where the days went" lists only Build, with "Lost 4". Design, Build and Ship control the launch. **Ledger** has both revisions, with "+4 days" for Build and "No move" for Docs.

A test in src/readme.tests follows these steps.

## Limits
- **Invited people are trusted.** There's no quota, so one account can fill the server, and being put on a team needs no consent.
- **Admins get nothing in a project,** and can't appoint its manager. If its only manager leaves, nobody can take over.
- **Managers are trusted** to rename people and tasks, and to reassign tasks, without an entry.
- **A disabled manager still counts as one,** so the Team screen may not warn that nobody could take over.
- **A mistyped "not before" date can't be taken back.** It can be corrected, but both moves stay in the summary.
- **A draft can move a finished task,** even into the future, and be promised like that.
- **An older revision's take-back can leave days with its own task,** though another task slipped. That happens only if the revision is followed by a drop or a change of prerequisites that an older release saved, without recording what it replaced.

## What's proved, and what's tested
A rule that's **proved** holds for every input, and `stet prove` fails if a change to the code breaks it. One that's **only tested** has been tried on chosen and random cases.

### The brief's three rules
All three are proved for every call that saves something, and are checked again as each change is saved.

1. **Only a task's owner or a manager can revise it.** The same goes for finishing or reopening it. Only a manager can change its date, the rest of the plan, the team or the settings.
2. **The recorded slips and recoveries add up exactly to the launch's distance from its promised date.** That holds when two owners report at once, since the store saves their changes one at a time.
3. **A delay that leaves the launch unmoved is never blamed.** Each entry has just the days that its own change moved the launch. The summary counts a change again if it was made while a mistyped revision stood, and that count is only tested.

### What's saved
These are also proved for every call that saves something, and checked again on each save.

- **Every change has one true entry.** After the promise, no task is added or dropped, and no length, date or prerequisite changes, without exactly one entry. It has the right task, title, owner, author and time, and says just what changed.
- **A change touches nothing else.** No other task's length, date or prerequisites change with it, except to wait for an added task or to close the chain around a dropped one. An addition changes nothing about another task, except that those named in its entry now wait for it.
- **Blame is in proportion.** No revision or take-back is charged more days than its task grew by, or credited with more than it shrank by. Adding or dropping a task moves the launch by at most its length plus the days that it waits for its date, though counting that wait is only tested. New prerequisites or a new date have no such limit.
- **A take-back restores one length,** which is the one that the revision's entry says the task had before. Only a revision is taken back, and only while it's its task's latest entry. None is taken back twice, after its 24 hours, or by anyone but a manager or an author who still owns the task.
- **The past stays as it was.** A new promise is the plan as it stood, with that plan's launch date. No promise or entry is ever changed or deleted. After the promise, a finished task isn't dropped or moved until it has been reopened.
- **A project stays whole.** Every prerequisite is in the plan, and no task waits for itself, however indirectly. Every task has an owner on the team who isn't a sponsor, every project has a manager, and no two teammates share an id or an address.

Two of those hold because they're checked on every call, which is refused otherwise. They are the limit on an addition's cost, and that a change with an entry moves no finished task.

### What people are shown
These are proved of the server's replies, or of the functions that work them out.

- **The forecast.** Each task starts on the first day that its prerequisites and its date allow, and the launch is when the last one ends. The days late are the distance between the two dates that are shown. A new task holds up just the tasks that were chosen, in a draft too, and never brings the launch forward. Sorting a plan by its prerequisites loses no task, and fails only if they can't all be met.
- **The controlling chain** runs to the launch with no gap, from the start or from a task that only its date holds back. Each of its other tasks waits for the one before, their lengths add up to the days that it spans, and no task ends after it.
- **The overdue notice** leaves finished tasks where they are, and ends each other task as soon as its plan, today and its prerequisites allow. Its launch is never before the forecast's, or before today while a task is unfinished. That it's no later than the last of those ends is only tested.
- **The ledger's table** has balances that start from 0 and change by each line's move, and its last line has the forecast's days late and launch date. Each line that's sent for it or for a list has its saved author's name and address, and says truly whether a present teammate has both. A reply stops once it has about 2 MB of text, and only then says that it has left earlier lines out.
- **The summary** counts nothing for a revision that was taken back, and counts any other change at the days in its entry, unless that was made between such a revision and its take-back. "Where the days went" gives each task just the days that count for its own entries, lists no task that has none, and adds up to the forecast's days late. The chart's last move ends there too.
- **A stranger** who asks for a project's heading, team, forecast, overview or ledger is told just what an empty server would tell them. The compiler checks that no query can open a project's rows without the same test of the team. Signing up without an invitation is always refused, and makes no account and sends no code.

### Where the proofs stop
- They don't say what the summary counts for a change that was made while a mistake stood, or that it counts nothing for the take-back itself. Both are only tested, so a slip there would still add up, but blame the wrong task.
- They take Stet's store and sign-in at their word, including that changes are saved one at a time.
- They say nothing of a call that panics or runs out of memory.
- They rely on the saved plans being in order and the sums being right (src/valid.stet). That's proved of each change, and checked at a start for rows that another release saved. Nothing checks afterward what an older entry says.
- They count in a project's own days, and take the calendar's word for which dates those are.

A few rules are **checked on every save,** and tested, but not proved. They are the rules about an account's name, address and archive, that only staff or an admin add an account, and that rewinding a new entry gives the schedule as it was, which the summary relies on.

### What's only tested
Everything else is only tested, including the following.

- **Changes.** Tests show that a permitted change is accepted and saved as it was asked for, and that a promise or a deletion is of the draft that was shown.
- **Dates.** They cover which dates are working days, have passed or are in the future, the length that a last day comes to, slack, the date that a form offers, and when a project is "At risk".
- **Refusals.** They cover refusing a last day, a cut into the past, a finish, an edit that wouldn't move a finished task, a name that's blank or taken, a form with a name that wasn't picked, and an invitation to an address that no team would take. They also show that a stranger's writes give nothing away.
- **Take-backs.** They cover who is offered one, which lines are marked as taken back, and that the summary finds the right revision by its number.
- **Screens.** They cover all that the screens and the download show. That includes a line's days, task, owner and reason, a task's history with its sum and its effect on the launch, the chart's other figures and that it leaves out what was taken back, the order of the totals, and the list of projects.

Most tests are scenes, which run the real page and server on a simulated network, disk and clock. Three of them play random histories of every kind of change, and compare what the server accepts and shows with a plain model. Others have several people reporting at once, screens that are out of date, lost replies, crashes and strangers.

The scripts in test/ give the built server the largest plan, with dates and without, and a ledger of 120 MB, which doubles between a revision and its take-back. A read goes through the figures of every entry, so it slows as a ledger grows. The forecast and a task's screen also measure the plan again for each entry that was made while a mistake stood. On the densest plan, 2,000 of those can add about 0.4 s.

## Working on the code
    stet run --watch       # serves it at http://127.0.0.1:8081, and prints each mail that it would send
    stet test --scripts    # needs Node 22.15 or later, Python 3 and Chromium
    stet prove
    stet release           # writes the server, with the page in it, to out/

[AGENTS.md](AGENTS.md) says what to keep in mind when you change it.

- **share/** has the plan, the schedule, the calendar and what overdue work would mean, as plain functions that both sides use.
- **src/** is the server. Start with project.stet, rules.stet and access.stet.
  - planning.stet, revisions.stet and take_backs.stet change a plan. They save through recording.stet, and causes.stet judges whether each entry is true.
  - ledger.stet is the query that reads the entries, in parts (excerpt.stet) or for one task (task_history.stet).
  - overview.stet is the summary, and counting.stet leaves mistakes out of it. recount.stet does that by rewinding the plan (past.stet and rewinding.stet), and leftovers.stet is only for older data.
  - The scenes share a project and its calls in cast.tests, and their steps on a page in screens.tests.
- **site/** is the page, which starts in site/src/app.stet.
- **share/proofs/** and **src/proofs/** have lemmas, which a reader can skip.

The page uses Stet's look, data table, dialogs, toasts, menus, tooltips, MultiSelect and icons. It leaves out tabs, since each section is a link with its own address; extra/sortable, since prerequisites decide the order; extra/tree_view, since a task can have several prerequisites; and extra/zoomable, since the timeline is a column of the table. Stet has no charts, so those are drawn with CSS.

## Putting it online
Stet's pages are experimental, and `stet doc KNOWN.pages` lists their known bugs.

An invitation is a mailed link, so nobody can be invited until the server can send mail, or has SMTP=log to print it. The site's staff can invite people and disable them. Its admins also give those roles, and can demote or disable each other. Neither can see a project unless they're on its team.

For a hosting service, run `stet release --verify --target x86_64-linux-gnu` and then `stet deploy docker`, which adds a Dockerfile and out/backup. Ship everything in out/, and give it these settings. `stet doc DEPLOY BACKUPS` has the rest.
- HOST=0.0.0.0 serves other machines, and PORT is 8080 by default. HOSTS lists the names that people call it by, separated by commas, such as notes.example.com or a router's nas.lan or nas.fritz.box. The server refuses any other, apart from an address or a local name such as localhost.
- STET_BEHIND_PROXY=https says that a proxy in front of it handles TLS. With no proxy, as on a local network, set it to `none`. Passwords and cookies then travel unencrypted.
- DATA is the folder that it saves in, which has to be on a disk that lasts. After the first start, set DATA_THERE=1, so that it won't start empty if that disk is missing. Back it up with `out/backup --from FOLDER --to NEW_FOLDER`, and never with cp.
- ADMIN_EMAIL and ADMIN_PASSWORD add an admin. Use an address that's yours, since its mail can reset the password, and keep it to ASCII, or no team can take it. If no admin can sign in, or an older server has none, an address that has no account there adds one. The accounts that it already has keep working.
- SMTP is the mail relay's HOST:PORT, and SMTP_LOGIN is user:password@HOST if it needs a login. MAIL_FROM is the sender's address, and SITE_URL is where a mail's links lead.

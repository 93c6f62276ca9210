# Milestone Slip Ledger

A project forecast that records which task cost the launch each lost day, and which won days back.

A **manager** puts people on a project's team, enters its tasks, and fixes the plan as the promise. **Owners** revise how long their tasks will take, and see what that would cost before they save it. **Sponsors** see the forecast, the chain of tasks that controls it, and a ledger of every day lost and won back, with the reasons. [NOTES.md](NOTES.md) has the rules and the open questions.

    stet run --watch       # serves it at http://127.0.0.1:8081, and prints the code that it would mail you to join
    stet test --scripts    # needs Node 22.15 or later, Python 3 and Chromium
    stet prove
    stet release           # writes the server, with the page in it, to out/

## What's proved, and what's tested
These are **proved** for every mutation, and are also checked as each change is saved:
- Only a task's owner or a manager can revise it, and only a manager can change the rest of the plan, the team or the settings.
- A project's saved entries add up exactly to the launch's distance from its promised date.
- Each entry has just the days that its own change moved the launch, so a delay that left it unmoved is charged nothing.
- A promise is never changed or deleted, and nor is an entry.

These are **proved** of the functions that work them out:
- The charge that a revision reports is never more than the task grew by, and the credit never more than it shrank by.
- Each task starts just as the last of its prerequisites ends, provided that they come before it in the plan. The launch is when the last task ends.
- Each task in the controlling chain waits for the one before, and their lengths add up to the whole project's.
- A project is only opened for someone whose address is on its team. The compiler checks that a query has no other way into its rows.

The proofs take Stet's store at its word, including that it saves one change at a time.

These are **checked on every save,** and tested, but not proved: a promised schedule doesn't change without an entry; an entry names the right task and author; each task comes after its prerequisites, so there are no circles; and every task has an owner, and every project a manager.

The rest is **only tested.** That includes that a permitted change is accepted, which dates are working days, slack, dropping a task, the totals by task, and all that the screens show. There are scenes for two owners reporting at once, screens that are out of date, lost replies, crashes and strangers.

## Reading the code
- share/ has the plan, the schedule and the calendar, as plain functions that both sides use.
- src/ is the server. Start with project.stet and rules.stet, then access.stet, and `record` in ledger.stet. The tests share the project in cast.tests.
- site/ is the page, which starts in site/src/app.stet.

The page uses Stet's look, data table, dialogs, toasts, menus, tooltips, MultiSelect and icons. It leaves out tabs, since each section is a link with its own address; extra/sortable, since prerequisites decide the order; extra/tree_view, since a task can have several prerequisites; and extra/zoomable, since the timeline is a column of the table. Stet has no charts, so those are drawn with CSS.

## Putting it online
Stet's pages are experimental, and `stet doc KNOWN.pages` lists their known bugs.

Anyone can join, with a code that's mailed to their address, unless share/joining.stet says otherwise. So nobody can join until the server can send mail, or has SMTP=log to print it. The site's staff can invite people and disable them. Its admins also give those roles, and can demote or disable each other. Neither can see a project unless they're on its team.

For a hosting service, run `stet release --verify --target x86_64-linux-gnu` and then `stet deploy docker`, which adds a Dockerfile and out/backup. Ship everything in out/, and give it these settings. `stet doc DEPLOY BACKUPS` has the rest.
- HOST=0.0.0.0 serves other machines, and PORT is 8080 by default. HOSTS lists the names that people call it by, separated by commas, such as notes.example.com or a router's nas.lan or nas.fritz.box. The server refuses any other, apart from an address or a local name such as localhost.
- STET_BEHIND_PROXY=https says that a proxy in front of it handles TLS. With no proxy, as on a local network, set it to `none`. Passwords and cookies then travel unencrypted.
- DATA is the folder that it saves in, which has to be on a disk that lasts. After the first start, set DATA_THERE=1, so that it won't start empty if that disk is missing. Back it up with `out/backup --from FOLDER --to NEW_FOLDER`, and never with cp.
- ADMIN_EMAIL and ADMIN_PASSWORD add an admin. Use an address that's yours, since its mail can reset the password. If no admin can sign in, a new address adds another.
- SMTP is the mail relay's HOST:PORT, and SMTP_LOGIN is user:password@HOST if it needs a login. MAIL_FROM is the sender's address, and SITE_URL is where a mail's links lead.

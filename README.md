# Three Hours of Cleaning

A portal for house cleaners and their clients. A cleaner lists each home's chores and books a visit, and the app fills the time with the chores that are most overdue. Clients pin up to three, and see beforehand what each pin would push out. The cleaner ticks what was done, and everyone in the home sees what was skipped and what has been waiting longest.

## Starting it

    stet run --watch       # needs Node 22.15 or later
    stet test --scripts    # also needs Chromium and Python 3
    stet prove

Open http://127.0.0.1:8081 and create an account, with the code that's printed in the terminal. Then press **Try a sample home**. To see it as a client, make a link under **Household**, and open that in a private window.

## What's proved, and what's tested

**Proved of the planner,** for any chores, pins and length of visit:
- A suggested visit never runs over the booked minutes.
- If the pinned chores fit, they're all in the visit, ahead of the others.
- No chore is left out that would fit in the time to spare.
- The line of chores has each one once, in order of days overdue. Counting those days is only tested.

**Proved of every mutation:**
- A visit's pins don't change once its start time has come, or while the cleaner has it under way. Working out that time from the home's zone is only tested.
- Finishing or canceling a visit leaves each chore that wasn't ticked just as it was.
- Only a home's cleaner changes it, except that clients can pin and leave, and someone can join by using up an invitation that hasn't expired.
- A visit's report never changes, and is only deleted with its home.

**Proved of access:** a saved home is only handed to a query or a mutation for its cleaner, one of its clients or someone with a working invitation code. Its reports are only handed over after the same check for a cleaner or a client. What's then sent to each of them is only tested.

**Checked on every save:** the pinned chores fit in the booked minutes. The function that decides on a new pin is also proved to refuse just a fourth pin or one that wouldn't fit.

**Only tested:** everything else. That includes the whole page, that unpinned chores are taken most overdue first, what each pin is said to push out, that a chore that was done doesn't get ahead of a skipped one, and repeat bookings. The tests also try races, stale screens, lost replies and restarts. The proofs trust Stet's store and sign-in.

## Reading the code

[NOTES.md](NOTES.md) has the rules, and the questions that the brief left open.

| Where | What |
|-|-|
| src/model/ | Homes, chores and visits as plain values. Start with plan.stet |
| src/state.stet, src/rules.stet | What's saved, and the rules for every change |
| src/access.stet | Who may see and do what |
| The rest of src/ | The queries and mutations that the page calls, with their tests |
| site/src/ | The page, which starts in app.stet |
| share/ | Words and limits that both sides use |

Run `stet accept` after changing a saved type.

The page uses Stet's look, data_table, dialog, menus, tabs, toasts, tooltips, combobox, avatar and icons. A visit's chores are plain lists and not a data_table, since their order is the plan and mustn't be sorted. Common chores are buttons and not a combobox, so that a cleaner sees which ones a home still lacks.

## Putting it online
Stet's pages are experimental.

For a hosting service, run `stet release --verify --target x86_64-linux-gnu` and then `stet deploy docker`, which adds a Dockerfile and out/backup. Ship everything in out/, and give it these settings. `stet doc DEPLOY BACKUPS` has the rest.
- HOST=0.0.0.0 serves other machines, and PORT is 8080 by default. HOSTS lists the names that people call it by, separated by commas, such as notes.example.com or a router's nas.lan or nas.fritz.box. The server refuses any other, apart from an address or a local name such as localhost.
- STET_BEHIND_PROXY=https says that a proxy in front of it handles TLS. With no proxy, as on a local network, set it to `none`. Passwords and cookies then travel unencrypted.
- DATA is the folder that it saves in, which has to be on a disk that lasts. After the first start, set DATA_THERE=1, so that it won't start empty if that disk is missing. Back it up with `out/backup --from FOLDER --to NEW_FOLDER`, and never with cp.
- SMTP is the mail relay's HOST:PORT, and SMTP_LOGIN is user:password@HOST if it needs a login. MAIL_FROM is the sender's address, and SITE_URL is where a mail's links lead. The server starts without these, but nobody can join until it can send mail. To print mail instead, set SMTP=log.

# Three Hours of Cleaning

This is a web app for house cleaners and their clients. It decides which chores fit in a visit of a fixed length, and shows a client what a special request would push out.

A cleaner lists each home's chores and books a visit. The app fills the time with the *basics*, which are done at every visit, and then with the chores that are most overdue. Clients can *pin* up to three chores, which then go first, and can set a basic aside for one visit. The cleaner ticks what was done, and everyone in the home sees what was skipped and what has been waiting longest.

## Trying it

Run this in the project's folder. It needs Stet, and Node 22.15 or later.

    stet run --watch

1. Open http://127.0.0.1:8081, press **Create an account**, fill in the form and press **Join**. No mail is sent, so enter the code that's printed in the terminal, and press **Join** again. The screen says "No homes yet".
2. Press **Try a sample home**. Its next visit is tomorrow, with "2 h 55 min of 3 h planned", and "Clean the fridge" is already pinned. Under "Left for another time", "Clean the oven" says that it would push out "Wash the windows".
3. Press **Pin** beside "Clean the oven". The oven moves to the top of the visit, and says that it pushed out the windows. "Change the beds" takes the time that's left, so the screen shows "3 h of 3 h planned" and "2 of 3 pins used".
4. Press **Start visit**. Since the visit is tomorrow, you're asked "Start this visit early?", so press **Start today**. The plan becomes a checklist that says "0 of 7 done", and the pins are locked.
5. Tick "Clean the oven". The checklist says "1 of 7 done".
6. Press **Finish visit**. A dialog asks "Finish with 1 chore done?", and names the six that were skipped. Press **Finish**. The screen now shows next week's visit, where the fridge is still pinned, and is labeled "Skipped on" with today's date.
7. Press **Past visits**. The top report has today's date, and says "1 done · 45 min". It lists the oven, and then the six skipped chores, with the fridge marked "Carried over".

To see the home as a client does, make a link under **Household**, and open it in a private window.

## Limits that you may meet

- **Ticking needs a signal.** The page keeps trying for about half a minute, and then drops the tick and says "The server can't be reached." In a trial, one was saved after 20 seconds offline, and not after 45.
- **An early start dates the work early.** If you start March 8's visit on March 1, its report and its ticked chores are dated March 1, even if you finish it on March 8.
- **The table under Chores cuts cells short** in a window of middling width, such as 900 or 1,100 pixels.
- **The keyboard loses its place.** After Pin or Set aside moves a chore to the other list, Tab begins again at the top of the visit.
- **Sizes are limited.** A home has up to 120 chores, 10 clients and 5 visits in a day. A chore or a visit takes up to 12 hours, and a chore repeats within 730 days. Someone with 100 homes can't add another, but can still accept an invitation.

## What's proved, and what's only tested

`stet prove` checks the proofs, which cover every input. They're about what the server saves and sends, and they trust Stet's store, its sign-in and the way that it sends a reply. The numbers below are those of the rules in [NOTES.md](NOTES.md).

### The main promises

These are proved:

- **A plan never runs over the booked minutes** (4).
- **Every pinned chore is in the plan,** and a pin that wouldn't fit is refused (5, 7).
- **A pin is only saved if the request names just what it pushes out.** Each chore that the pins push out is listed beside one of them (10).
- **Nobody can change a visit's pins once it has started** (9). The cleaner can still cancel it, or reopen the pins by postponing it, changing the zone or undoing an early start.
- **A skipped chore keeps its place.** Ending a visit leaves that chore as it was, and puts no other ahead of it (6).
- **People see only their own homes.** Without a working invitation, a stranger gets the same reply whatever is in a home, and whether or not it exists (1).
- **Only its cleaner changes a home,** except that invited people can join, and clients can choose the pins and what's set aside, or leave (2, 3).

### The gaps

These are only tested. Assume the same of anything else that isn't called proved here.

- **The whole page.** That includes its labels and marks, its search, what the time bar crosses out (11) and the requests that it makes.
- **Dates and times.** That covers today's date and a visit's start time in the home's zone, when a visit is "not finished yet", and how long an invitation lasts.
- **That a valid request is accepted.** It's proved that a home's own checks let a pin that fits or a Finish through, but not that the whole call then succeeds.
- **The words and figures of a refusal.** It's also only tested that a change goes through once its advice is followed, and, except for a pin, that advice is given whenever it would help (12).
- **The visit that Finish books.** It's only tested that there is one, that it has the right day, time and length, and that the earlier pin wins where two don't both fit (15).
- **That Start is the only way to start a visit** (13).
- **Some ways to leak.** These are the order and paging of lists, the replies to adding a home and to the calls about accounts, and a call other than inviting that copies an invitation's code.
- **Older data.** It's only tested that it opens with its plans, ticks and reports as they were. That its pins and plans fit is checked as the server starts.
- **The limits on sizes** that are listed above. That a new chore's id is unused is checked on every call.

The proofs of privacy cover only the calls that there are today, and say nothing of timing or of panics. If a later release has new rules for a time zone, a booked visit keeps its old start until the booking or the home's details are saved again.

### What else is proved

- **The order (5).** Until Start, the pins come first, then the basics that aren't set aside, and then the others, most overdue first. Any other chore is only left out if the pins, the basics and the chores that are at least as overdue leave it no room. No chore is planned twice, and the screens are sent that plan.
- **Room (7, 8).** A visit always has room for its pins with the basics that aren't set aside, and for all of the basics. No basic is pinned. Moving or shortening a visit, or editing or removing a chore, never drops a pin or sets a basic aside.
- **Setting aside (9).** Only the home's people can do it, while the pins are open, and it changes nothing else. A new visit has nothing aside.
- **Advice (12).** The server only decides to advise setting a basic aside where the change would then fit.
- **Start (4, 13).** It saves the plan, what each pin pushed out and the day that the visit counts for, and those stay until it's undone or the visit ends. Only a removed chore leaves that plan. After the booked day, Start has to be told which day is meant.
- **The report (14).** It lists the ticked chores as done, the rest of that plan as skipped, and the unticked basics that were set aside. Finish dates each ticked chore. A report never changes, and is only deleted with its home.
- **Carrying over (15, 16).** Finish carries only skipped pins, and leaves one out of the visit that it books only if there's no room. The Finish dialog is sent just those pins, if the day and the home don't change meanwhile, and the report records them. Each keeps that report's date until it's unpinned.
- **Invitations (3).** Joining uses up a link that hasn't expired, and removing a client withdraws every link. What a client is sent doesn't depend on the home's invitations, unless they have a working code.

The rules in src/state.stet are checked on every save, as well as proved.

### The tests

`stet test --scripts` runs them, and also needs Chromium and Python 3. Some compare the server with a plain model of a home, or compare all that outsiders are sent when a secret changes. Others play the example above, draw cases for the page, and try races, stale screens, lost replies and restarts.

## Reading the code

[NOTES.md](NOTES.md) has the rules, and [AGENTS.md](AGENTS.md) says how to work here.

| Where | What |
|-|-|
| src/model/ | Homes, chores and visits as plain values. Start with plan.stet, and its spec in plan_spec.stet |
| src/model/home_fit.stet | What fits in a visit, and why a change or a pin is refused if it doesn't |
| src/model/fixed_plan.stet | What Start saves |
| src/model/home_finish.stet | What Finish does. home_carry_over.stet says which pins go on to the next visit |
| src/state.stet, src/rules.stet | What's saved, and the rules for every change |
| src/access.stet | Who may see and do what |
| src/privacy.stet | The proofs that replies give nothing away |
| The rest of src/ | The queries and mutations that the page calls, with their tests |
| site/src/ | The page, which starts in app.stet |
| share/ | Words and limits that both sides use |

Run `stet accept` after changing a saved type. An earlier release may then refuse the data, so back it up before you deploy.

The page uses Stet's look, data_table, dialog, menus, tabs, toasts, tooltips, combobox, avatar, drafts and icons. A visit's chores are plain lists and not a data_table, since their order is the plan and mustn't be sorted. Common chores are buttons and not a combobox, so that a cleaner sees which ones a home still lacks.

## Putting it online
Stet's pages are experimental.

For a hosting service, run `stet release --verify --target x86_64-linux-gnu` and then `stet deploy docker`, which adds a Dockerfile and out/backup. Ship everything in out/, and give it these settings. `stet doc DEPLOY BACKUPS` has the rest.
- HOST=0.0.0.0 serves other machines, and PORT is 8080 by default. HOSTS lists the names that people call it by, separated by commas, such as notes.example.com or a router's nas.lan or nas.fritz.box. The server refuses any other, apart from an address or a local name such as localhost.
- STET_BEHIND_PROXY=https says that a proxy in front of it handles TLS. With no proxy, as on a local network, set it to `none`. Passwords and cookies then travel unencrypted.
- DATA is the folder that it saves in, which has to be on a disk that lasts. After the first start, set DATA_THERE=1, so that it won't start empty if that disk is missing. Back it up with `out/backup --from FOLDER --to NEW_FOLDER`, and never with cp.
- SMTP is the mail relay's HOST:PORT, and SMTP_LOGIN is user:password@HOST if it needs a login. MAIL_FROM is the sender's address, and SITE_URL is where a mail's links lead. The server starts without these, but nobody can join until it can send mail.
- SMTP=log prints mail instead of sending it, but only on a server that no other machine can reach, such as one that you're trying out on 127.0.0.1. Once HOSTS has a public name, nobody can join or reset a password with it, so use a real relay.

**How much one account can save.** Past visits are kept as long as their home, and the server holds all of its data in memory, where it has to fit in half. An account can add 100 homes, which take about 10 MB if they're all as large as can be. Each can have five visits in a day, so one account can add up to about 25 MB a day, or 9 GB a year. The data folder may need twice that. Anyone can make more accounts, so watch the server's memory and disk. Deleting a home deletes its past visits.

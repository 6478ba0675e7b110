# Three Hours of Cleaning

A portal for house cleaners and their clients. A cleaner lists each home's chores and books a visit, and the app fills the time with the basics, which are done at every visit, and then the chores that are most overdue. Clients pin up to three, and see beforehand what each pin would push out. They can also set a basic aside for one visit. Pressing Start fixes the plan. The cleaner ticks what was done, and everyone in the home sees what was skipped and what has been waiting longest. A skipped pin carries over to the next visit, if it fits there.

## Starting it

    stet run --watch       # needs Node 22.15 or later
    stet test --scripts    # also needs Chromium and Python 3
    stet prove

Open http://127.0.0.1:8081 and create an account, with the code that's printed in the terminal. Then press **Try a sample home**. To see it as a client, make a link under **Household**, and open that in a private window.

## What's proved, and what's tested

The numbers are those of the rules in [NOTES.md](NOTES.md).

**Proved of the plan (1, 2),** for any home that can be saved:
- It never runs over the booked minutes, and has no chore twice. Every pinned chore is in it. Ticked chores that are outside the plan don't count toward its minutes.
- Until Start, pinned chores come first, then the basics in the order they were added, and then the others, most overdue first. A tie goes to the one that was added first.
- Until Start, a chore is only left out if it's set aside, or if the pins, the basics and the chores that are at least as overdue leave it no room.
- The next visit's screen and the list of homes are sent the plan for that home's saved chores, pins and minutes, and what's aside, or after Start, the plan that it fixed. A report has the ticked chores as done, the rest of the fixed plan as skipped, and the unticked chores that were aside at Start as set aside.
- The list of chores has each one once, in order of days overdue. Working out today's date in the home's zone is only tested.

**Proved of a visit that's under way (10, 11, 12):**
- Start saves the plan as it then is, with what each pin pushed out. No mutation changes that, or the day that the visit counts for, short of undoing the start or ending the visit.
- What's shown is that plan, in its order and with its minutes, under today's names and rooms. Only a removed chore leaves it or the lists beside the pins, and none comes back. A report calls no other chore skipped.
- The call that starts a visit is refused after the booked day unless it says which day is meant, and saves that day. That the page asks and sends the right answer, and that no other call starts a visit, is only tested.
- The visit that Finish books comes after the day of the report. That it's the first such day of the series is only tested.
- That a visit which was under way in older data keeps its ticks and its plan is only tested. That its plan fits is checked as the server starts.

**Proved of pins (3, 4, 5):**
- No mutation makes the pins too long for their visit, or leaves one on a chore that has gone. Moving or shortening a visit, or editing or removing a chore, never drops a pin to make room. That the homes which a new release starts with have pins that fit is checked as it starts. That a new chore's id is unused is checked on every call.
- Until its visit starts, a home takes any pin on one of its chores that isn't a basic, fits beside the basics and isn't a fourth. That the page's request gets through to it is only tested.
- A request to pin a chore is only saved if the chores that leave the visit are just those that it named.
- In each plan up to the one that Start fixes, a chore that would be planned if there were no pins is either still planned, or sent beside a pin that pushed it out. No chore is beside two pins, and no pin is blamed for one that's planned.
- No mutation changes a visit's pins once its start time has come, or once the cleaner has pressed Start. A new visit has only pins that the visit it replaces skipped, apart from one in a new home, such as the sample. It may have those even if its time has already come. The cleaner can still cancel a visit, or reopen its pins by postponing it, changing the zone or undoing an early start.
- The start time is worked out again whenever the booked day, the time or the home's zone changes. Turning those three into a moment is only tested. If a later release has new rules for a zone, a visit that's already booked keeps its old moment until the booking or the home's details are saved again.

**Proved of skipped pins (17, 18):**
- Finish only pins chores that were pinned for the visit it ends and weren't ticked, and keeps them in the order they were pinned. If it books a visit, it only leaves a skipped pin behind if there's no room for it beside the basics and the pins that were carried. That the earlier pin wins, where two don't both fit, is only tested.
- The report that Finish saves names as carried over just the pins that the next visit then has, or none if none was booked. Each of them is among its skipped chores. No pin makes Finish refuse.
- Each carried pin is saved with the date of that report. No mutation changes that label, removes it while the pin stays, keeps it once the pin has gone, or gives one to any other pin.
- That the screens show the labels and marks on the right chores is only tested. So is that older homes and reports open with none.

**Proved of basics (3, 13 to 16):**
- Until Start, a basic is in the plan unless it's set aside, and one that's aside never is. So no pin pushes one out.
- No mutation leaves a pin on a basic. Nor does any leave a visit too short for its pins with the basics that aren't aside, or for all of the basics, even while it's under way.
- A basic is only set aside or put back by the home's cleaner or a client, while the pins are open, in a change that does nothing else. The two calls for that change just the chore that they name. Otherwise a chore only stops being aside if it has ceased to be a basic, and a new visit has nothing aside.
- From Start, what's aside doesn't change, short of undoing the start or ending the visit.
- Only the cleaner marks or unmarks a chore, one at a time, in a change that leaves the pins and the booking alone and sets nothing aside.
- A pin's refusal for lack of room is set to advise setting a basic aside just if the chore could be pinned with all of them aside.
- That a basic which fits can be put back, which rows are labeled as basics, and a refusal's words, figures and other advice are only tested. So is that older homes open with no basics, and with their plans and reports as they were.

**Proved of skipped chores (6):**
- Finishing or canceling a visit leaves each chore that wasn't ticked just as it was, and no chore gets ahead of it, ties included.
- Booking, moving, starting, ticking, pinning and setting aside change no chore. Nor does adding, editing or removing one chore change another.
- Starting a visit, moving it and undoing its start lose no tick, and finishing it dates each ticked chore.

**Proved of who may change what (8, 9),** for every mutation:
- Only a home's cleaner changes it or adds a report, except that clients can pin, set basics aside, put them back and leave, and someone can join by using up an invitation that hasn't expired.
- Someone who leaves or is removed is no longer a client. A withdrawn link is gone, and so is every link after a removal.
- A visit's report never changes, and is only deleted with its home.

**Proved of who is told what (7),** for today's queries and mutations that name a home:
- A stranger, or another home's client, gets the same reply or refusal whatever is in a home, and whether or not it exists. A working invitation code is the one exception: it shows the names of the home and its cleaner, and lets them join.
- Apart from that, no reply depends on the name of anyone who isn't in the home.
- What a client is sent doesn't depend on the home's invitations, unless they already have a working code.
- The list of homes has just the user's own, and a page of past visits has only that home's reports. That their order and paging give nothing away is only tested. So are the replies to adding a home, and to the calls about accounts.
- These proofs say nothing of timing or of panics. That inviting someone doesn't copy the code to where a client could read it is proved, but it isn't of the other mutations.

**Checked on every save,** as well as proved: the rules in src/state.stet.

**Only tested:** everything else. That includes the whole page, repeat bookings, when a visit is "not finished yet", the limits on homes, chores, clients and visits in a day, and that the cleaner's valid requests are accepted. One test compares the server with a plain model of a home, and three compare all that outsiders are sent when a secret changes. Others try races, stale screens, lost replies and restarts. The proofs trust Stet's store and sign-in, and the way that it sends a reply.

## Reading the code

[NOTES.md](NOTES.md) has the rules.

| Where | What |
|-|-|
| src/model/ | Homes, chores and visits as plain values. Start with plan.stet, and its spec in plan_spec.stet. fixed_plan.stet is what Start saves, home_fit.stet says what has to fit, and home_carry_over.stet which pins go on to the next visit |
| src/state.stet, src/rules.stet | What's saved, and the rules for every change |
| src/access.stet | Who may see and do what |
| src/privacy.stet | The proofs that replies give nothing away |
| The rest of src/ | The queries and mutations that the page calls, with their tests |
| site/src/ | The page, which starts in app.stet |
| share/ | Words and limits that both sides use |

Run `stet accept` after changing a saved type. An earlier release may then refuse the data, so back it up before you deploy.

The page uses Stet's look, data_table, dialog, menus, tabs, toasts, tooltips, combobox, avatar, drafts and icons. A visit's chores are plain lists and not a data_table, since their order is the plan and mustn't be sorted. Common chores are buttons and not a combobox, so that a cleaner sees which ones a home still lacks.

## Putting it online
Stet's pages are experimental.

For a hosting service, run `stet release --verify --target x86_64-linux-gnu` and then `stet deploy docker`, which adds a Dockerfile and out/backup. Ship everything in out/, and give it these settings. `stet doc DEPLOY BACKUPS` has the rest.
- HOST=0.0.0.0 serves other machines, and PORT is 8080 by default. HOSTS lists the names that people call it by, separated by commas, such as notes.example.com or a router's nas.lan or nas.fritz.box. The server refuses any other, apart from an address or a local name such as localhost.
- STET_BEHIND_PROXY=https says that a proxy in front of it handles TLS. With no proxy, as on a local network, set it to `none`. Passwords and cookies then travel unencrypted.
- DATA is the folder that it saves in, which has to be on a disk that lasts. After the first start, set DATA_THERE=1, so that it won't start empty if that disk is missing. Back it up with `out/backup --from FOLDER --to NEW_FOLDER`, and never with cp.
- SMTP is the mail relay's HOST:PORT, and SMTP_LOGIN is user:password@HOST if it needs a login. MAIL_FROM is the sender's address, and SITE_URL is where a mail's links lead. The server starts without these, but nobody can join until it can send mail. To print mail instead, set SMTP=log.

**How much one account can save.** Past visits are kept as long as their home, and the server holds all of its data in memory, where it has to fit in half. An account can add 100 homes, which take about 10 MB if they're all as large as can be. Each can have five visits in a day, so one account can add up to about 25 MB a day, or 9 GB a year. The data folder may need twice that. Anyone can make more accounts, so watch the server's memory and disk. Deleting a home deletes its past visits.

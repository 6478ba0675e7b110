# Three Hours of Cleaning

A portal for house cleaners and their clients. A cleaner lists each home's chores and books a visit, and the app fills the time with the basics, which are done at every visit, and then the chores that are most overdue. Clients pin up to three, and see beforehand what each pin would push out. They can also set a basic aside for one visit. Pressing Start fixes the plan. The cleaner ticks what was done, and everyone in the home sees what was skipped and what has been waiting longest. A skipped pin carries over to the next visit if it fits there, and if not, the Finish dialog and the report say so.

## Starting it

    stet run --watch       # needs Node 22.15 or later
    stet test --scripts    # also needs Chromium and Python 3
    stet prove

Open http://127.0.0.1:8081 and create an account, with the code that's printed in the terminal. Then press **Try a sample home**. To see it as a client, make a link under **Household**, and open that in a private window.

## What's proved, and what's tested

The numbers are those of the rules in [NOTES.md](NOTES.md). The proofs are about what the server saves and sends, and they trust Stet's store, its sign-in and the way that it sends a reply. These gaps apply to all of them:
- The page is only tested, including its labels, its marks, its search, what the time bar crosses out (11) and the requests that it makes.
- Working out today's date and a visit's start time in the home's zone is only tested.
- That a valid request is accepted is only tested. Where a rule below says that something isn't refused, that's proved of the home's own checks, and not of the whole call.
- That older data opens with its plans, ticks and reports as they were, and with no basics or carried pins, is only tested. That its pins and plans fit is checked as the server starts.

**Proved of the plan (4, 5):**
- It never runs over the booked minutes, has no chore twice, and has every pinned chore. Chores that are ticked outside the plan don't count toward its minutes.
- Until Start, pinned chores come first, then the basics in the order they were added, and then the others, most overdue first. A tie goes to the one that was added first.
- Until Start, a chore is only left out if it's set aside, or if the pins, the basics and the chores that are at least as overdue leave it no room.
- The next visit's screen and the list of homes are sent that home's own plan.
- The list of chores has each one once, most overdue first.

**Proved of a visit that's under way (4, 13, 14):**
- Start saves the plan, what each pin pushed out, and the day that the visit counts for. Nothing changes those until the start is undone or the visit ends.
- The screens are sent that plan, in its order and with its minutes, but with each chore's current name and room. Only a removed chore leaves it or the lists beside the pins, and none comes back.
- The report lists the ticked chores as done, and the rest of that plan as skipped. It calls no other chore skipped, and lists the unticked basics that were aside at Start as set aside.
- After the booked day, Start is refused unless it's told which day is meant, and it saves that day. That there's no other way to start a visit is only tested.
- If Finish books a visit, it comes after the day of the report. That a repeating visit is booked again at all, on the right day and with the same time and length, is only tested.

**Proved of pins (7, 9, 10):**
- The pins always fit in their visit, and each is on one of the home's chores. Moving or shortening a visit, or editing or removing a chore, never drops a pin to make room. That a new chore's id is unused is checked on every call.
- Until the visit starts, a pin isn't refused if its chore isn't a basic, it fits beside the basics and the other pins, and it isn't a fourth. But it's only saved if the request names just the chores that it pushes out.
- A chore that would be planned if there were no pins is either still planned, or listed beside a pin that pushed it out. No chore is beside two pins, and no pin is blamed for one that's planned. After Start, this goes by the plan that Start saved.
- Nobody can change a visit's pins once its start time has come, or the cleaner has pressed Start. The cleaner can still cancel the visit, or reopen its pins by postponing it, changing the zone or undoing an early start.
- A new visit has only pins that the one before it skipped, except in a new home such as the sample. It gets them even if its own time has already come.
- The start time is worked out again whenever the booked day, the time or the home's zone changes. If a later release has new rules for a zone, a visit that's already booked keeps its old start until the booking or the home's details are saved again.

**Proved of skipped pins (15, 16):**
- Finish only pins chores that were pinned for the visit it ends and weren't ticked, and keeps them in the order they were pinned.
- If Finish books a visit, it only leaves a skipped pin behind when there's no room for it beside the basics and the carried pins. That the earlier pin wins, where two don't both fit, is only tested. Finish isn't refused because of a pin.
- The report records as carried over exactly the pins that Finish gave the next visit. It lists every pin that wasn't ticked as skipped, and as having been pinned. The page draws both marks from those.
- The Finish dialog is sent just the pins that Finish would carry, on the same day and with the home unchanged.
- A carried pin is labeled with the date of that report. The label never changes, and lasts just as long as the pin. No other pin has one.

**Proved of basics (2, 5, 7 to 9, 12):**
- Until Start, a basic is in the plan unless it's set aside, so no pin pushes one out. One that's aside is never in the plan.
- No basic is pinned. A visit is always long enough for its pins with the basics that aren't aside, and for all of the basics, even while it's under way.
- Only the cleaner or a client can set a basic aside or put it back, and only while the pins are open. Doing so changes nothing else.
- Otherwise, a chore only stops being aside if it's no longer a basic. A new visit has nothing aside. From Start, what's aside stays as it is until the start is undone or the visit ends.
- Only the cleaner marks or unmarks a basic, one at a time. That leaves the pins and the booking alone, and sets nothing aside.
- When a chore is too long to pin, the server decides to advise setting a basic aside exactly when the chore could be pinned with all of them aside. That the message follows that decision is only tested.
- When another change leaves a visit too short, its refusal only ends by advising that if the pins were open, and the changed home would fit with the basics that were planned before it aside. That the same call then goes through is only tested, as is that the advice is given whenever it would help. So are the other words and figures of every refusal.

**Proved of skipped chores (6):**
- Finishing or canceling a visit leaves each chore that wasn't ticked just as it was, and no chore gets ahead of it, ties included.
- Booking, moving, starting, ticking, pinning and setting aside change no chore. Nor does adding, editing or removing one chore change another.
- Starting a visit, moving it and undoing its start lose no tick, and finishing it dates each ticked chore.

**Proved of who may change what (2, 3):**
- Only a home's cleaner changes it or adds a report, with two exceptions. Clients can pin, unpin, set basics aside, put them back and leave. And someone can join by using up an invitation that hasn't expired.
- Someone who leaves or is removed is no longer a client. A withdrawn link is gone, and so is every link after a removal.
- A visit's report never changes, and is only deleted with its home.

**Proved of who is told what (1),** for each of the present calls that names a home:
- A stranger, or another home's client, gets the same reply or refusal whatever is in a home, and whether or not it exists. A working invitation code is the one exception: it shows the names of the home and its cleaner, and lets them join.
- Apart from that, no reply depends on the name of anyone who isn't in the home.
- What a client is sent doesn't depend on the home's invitations, unless they already have a working code. Inviting someone saves the code nowhere else. That no other call copies a code to where a client could read it is only tested.
- The list of homes has just the user's own, and a page of past visits has only that home's reports. That their order and paging give nothing away is only tested. So are the replies to adding a home, and to the calls about accounts.
- These proofs say nothing of timing or of panics.

**Checked on every save,** as well as proved: the rules in src/state.stet.

**Only tested:** everything else. That includes when a visit is "not finished yet", how long an invitation lasts, and the limits on homes, chores, clients and visits in a day. One test compares the server with a plain model of a home, and three compare all that outsiders are sent when a secret changes. On the page, drawn cases check the time bar, the search, and the Finish dialog with the report, and a tour of the screens and dialogs checks that the longest words wrap. Others try races, stale screens, lost replies and restarts.

## Reading the code

[NOTES.md](NOTES.md) has the rules.

| Where | What |
|-|-|
| src/model/ | Homes, chores and visits as plain values. Start with plan.stet, and its spec in plan_spec.stet. fixed_plan.stet is what Start saves, home_fit.stet says what has to fit, and home_carry_over.stet which pins go on to the next visit |
| src/state.stet, src/rules.stet | What's saved, and the rules for every change |
| src/access.stet | Who may see and do what |
| src/privacy.stet | The proofs that replies give nothing away |
| The rest of src/ | The queries and mutations that the page calls, with their tests |
| site/src/ | The page, which starts in app.stet |
| share/ | Words and limits that both sides use |

Run `stet accept` after changing a saved type. An earlier release may then refuse the data, so back it up before you deploy.

The page uses Stet's look, data_table, dialog, menus, tabs, toasts, tooltips, combobox, avatar, drafts and icons. A visit's chores are plain lists and not a data_table, since their order is the plan and mustn't be sorted. Common chores are buttons and not a combobox, so that a cleaner sees which ones a home still lacks.

## Putting it online
Stet's pages are experimental.

For a hosting service, run `stet release --verify --target x86_64-linux-gnu` and then `stet deploy docker`, which adds a Dockerfile and out/backup. Ship everything in out/, and give it these settings. `stet doc DEPLOY BACKUPS` has the rest.
- HOST=0.0.0.0 serves other machines, and PORT is 8080 by default. HOSTS lists the names that people call it by, separated by commas, such as notes.example.com or a router's nas.lan or nas.fritz.box. The server refuses any other, apart from an address or a local name such as localhost.
- STET_BEHIND_PROXY=https says that a proxy in front of it handles TLS. With no proxy, as on a local network, set it to `none`. Passwords and cookies then travel unencrypted.
- DATA is the folder that it saves in, which has to be on a disk that lasts. After the first start, set DATA_THERE=1, so that it won't start empty if that disk is missing. Back it up with `out/backup --from FOLDER --to NEW_FOLDER`, and never with cp.
- SMTP is the mail relay's HOST:PORT, and SMTP_LOGIN is user:password@HOST if it needs a login. MAIL_FROM is the sender's address, and SITE_URL is where a mail's links lead. The server starts without these, but nobody can join until it can send mail. To print mail instead, set SMTP=log.

**How much one account can save.** Past visits are kept as long as their home, and the server holds all of its data in memory, where it has to fit in half. An account can add 100 homes, which take about 10 MB if they're all as large as can be. Each can have five visits in a day, so one account can add up to about 25 MB a day, or 9 GB a year. The data folder may need twice that. Anyone can make more accounts, so watch the server's memory and disk. Deleting a home deletes its past visits.

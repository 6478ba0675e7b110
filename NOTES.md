# Notes

## Open questions

None.

## Rules that always hold

A basic is a chore that's marked "Every visit".

### Who may see and do what

1. People see only their own homes. To anyone else, a home looks as if it didn't exist.
2. Only a home's cleaner can change the home, its chores or its visits, apart from what this table allows its clients.
3. Nobody becomes a client without an invitation from the cleaner, and each invitation works once.

| | The home's cleaner | Its clients | Anyone else |
|-|-|-|-|
| See the home, its chores, its next visit and its past visits | Yes | Yes | No |
| Pin and unpin chores, until the visit starts | Yes | Yes | No |
| Set a basic aside or put it back, until the visit starts | Yes | Yes | No |
| Change the home and its chores, and say which are basics | Yes | No | No |
| Book, move, start and finish visits, and tick chores | Yes | No | No |
| Invite and remove clients, and see the invitation links | Yes | No | No |
| Leave the home | No | Yes | No |

### The plan

4. A plan never runs over the booked minutes. Once Start is pressed, nothing enters it, and only a removed chore leaves it.
5. Until Start is pressed, pinned chores come first, then the basics in the order they were added, and then the others, most overdue first. A basic is left out exactly when someone in the home has set it aside for that very visit. Any other chore is only left out if it doesn't fit in the time that's left.
6. A skipped chore keeps its place among the overdue.

### Pins and basics

7. Two things each fit in a booked visit, even one that's under way: the pins with the basics that aren't set aside, and all of the basics. A change that would break either is refused. Nothing is ever unpinned, unmarked or set aside by itself to make room.
8. No chore is both pinned and a basic.
9. Once the visit has started, nobody can change its pins, set a basic aside or put one back.
10. Every chore that the pins push out is shown beside the pin that pushed it out.
11. The time bar crosses out nothing unless someone is on a left-out chore whose pin would push it out.
12. No refusal advises setting a basic aside, unless setting basics aside first could let that same change through. So a pin's refusal never says "Setting a basic aside makes room" while all three pins are in use. Any other refusal for lack of time gives advice only while the pins are open and all of the basics would fit, and says just "Unpin a chore first." where setting basics aside couldn't help.

### Starting and finishing

13. No visit is started after its booked day unless the cleaner has said which day it's for, even from a screen left open since before.
14. A report calls a chore skipped only if it was in the plan at Start.
15. Finish pins only the chores that were pinned for the visit it ends, and weren't ticked. They carry over to the visit that it books in the order they were pinned, each if it fits beside all of the basics and those already carried, so the earlier pin wins. They're ordinary pins there, and arrive locked if that visit's time has already come. A visit that's booked by hand starts with none.
16. The Finish dialog names the skipped pins that won't carry over, in the checklist's order, which is all of them if no visit follows. The report lists every skipped pin as skipped, and marks it "Carried over" if finishing that visit pinned it for the next, and otherwise "Not carried over", however old the report is. No other chore has either mark.

## Other rules that a user would notice

### Accounts and homes

- Nobody is in charge. Anyone can join, and whoever adds a home is its cleaner. A sign-in lasts 30 days, even if it's in use.
- An invitation lasts two weeks, and works for whoever has its link. Removing a client withdraws the home's unused links, even if they have just left. A client's own leaving withdraws none.

### Chores, and how overdue they are

- "Most overdue" is counted in days past a chore's due date, however often it's done. A chore that has never been done is due on the day it's added, and chores that are due together go in the order they were added.
- The next visit counts days overdue to its booked day, and the other screens count to today. Both go by the home's time zone, which starts as that of the cleaner's device.
- A chore can't be removed while it's pinned or ticked, and no two in a home share a name.
- The search under Chores finds a row if its name and room have every word that's typed, or if its "Every visit" label or one of its cells has the whole of it. It ignores case, accents and spaces at either end, and reads hidden columns too.

### Booking and filling a visit

- A home has one visit booked at a time, for today or later. Visits to different homes may overlap.
- Moving a visit keeps its pins, their labels and what's set aside. Canceling it drops them, and ends the repeat.
- A chore that's too long for the time left is passed over for shorter ones, so a pin can also let a short chore in. Spare time goes to chores that aren't due yet, soonest due first.
- A refusal for lack of time gives the minutes that the visit would need. With no visit booked, the basics have no limit.

### Pins

- A visit has three pins, which everyone in the home shares, and anyone there can remove any of them. Basics use no pins.
- A pin answers for what it pushed out given the pins before it, for as long as those chores stay out. It's refused if what it would push out has changed since the screen was drawn.
- Until the pins lock, a chore that's too long to pin gives the time that's left, or says that it's longer than the whole visit. One that's longer than the time left by the basics that aren't set aside says that too.
- A visit starts, and its pins lock, at its booked time, or when the cleaner presses Start if that's earlier. Until Start is pressed, the cleaner may reopen the pins by postponing the visit, or by changing to a zone where its time hasn't come. Undoing an early start reopens them too.
- A carried pin is labeled with the date of the report that last skipped it, as in "Skipped on Mar 1", on the checklist too. Unpinning ends the label, even if the chore is pinned again.

### Basics

- A basic's interval and "Last done" decide only its place in the list of chores, under "Waiting longest" and among those left out.
- Among the common chores, and in a new sample home, the counters, the toilet and the vacuuming are basics.
- A basic that's set aside is listed with those left out, as "Not this time". Finishing the visit ends that, as does unmarking it. So between the booked time and Start, the cleaner can still bring one back, by unmarking it and marking it again.

### A visit that's under way

- After the booked day, Start asks whether the visit was done on that day or is being done today. Only undoing the start changes the answer.
- Start fixes the plan's chores, their order, their minutes and days overdue, and what each pin pushed out, on every screen and in the report. A new name or room shows at once, and other edits to a planned chore count from the next visit.
- Start also fixes which chores are basics and which are set aside. Marking or unmarking counts from the next visit, or from undoing the start, so a basic that's unmarked and marked again in between is still aside.
- A chore that's added after Start goes under "If there's time", where chores can be ticked too. One that's removed leaves the lists beside the pins as well as the plan.
- A visit that's under way can't be canceled, moved to another day or made shorter than its plan. Its start can be undone while nothing is ticked, and the plan then follows the chores again. So rules 7 and 8 go by the chores as they're now marked, and at their edited minutes.
- Nothing moves or finishes by itself. Once a visit's day has passed (if it's under way, the day that it counts for), its screen and its card say "not finished yet", and the screen tells clients when pinning opens again.

### Finishing, and past visits

- Ticked chores and the report are dated the day of the start, or the booked day if the cleaner chose that, however late Finish comes. A chore that was last done after that day keeps its date, and one that has no "Last done" and was added after that day is dated the day it was added.
- A report lists a basic that was set aside as "Set aside", unless it was ticked or removed. A planned basic that isn't ticked is skipped.
- Finishing a repeating visit books the series' first day after both the booked day and the day that the visit counts for, on its usual weekday. Days that have passed by then are left out.
- To correct a tick once its visit is finished, edit the chore's "Last done".

### Screens and typing

- The time bar shows a chore's name where that fits, or else its room's icon if that does. If the pointer and the focus are on different left-out chores, it crosses out for the one that was reached last.
- Whatever a person typed wraps, even in the middle of a word, on every screen and in every dialog.
- A note for the client stays on the cleaner's device, even through a sign-out, until it's sent or discarded.
- Leaving a home's unsaved details asks first. Closing the dialog for a new home, a chore or a booking drops what was typed in it.

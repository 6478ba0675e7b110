# Reviews

## January 8, 2027, at b7bad78

I found two small bugs, both on the page. I found none in the plan, the pins, the carrying over, who may see what, or what's saved.

### Bugs

1. **The search under Chores misses what the rows say.** Press "Try a sample home", open Chores, and search for "45 min", "week", "every visit" or "overdue". Each should find the rows that show those words: one, nine, three and three of them. Each finds none. "1 h" finds 13 of the 14 chores, though only "Wash the windows" takes that long. In the ticket's home, "1 h" finds five chores, and leaves out Bath, whose row says "1 h". Names and rooms are found as they should be.
2. **An address with a long word runs off a phone's screen.** Add a home whose address is `https://www.google.com/maps/place/14+Alder+Street/@51.5073509,-0.1277583,17z`, and open it as its cleaner, 360 pixels wide. The address should wrap, as a home's name and notes do. It's cut off at the edge, and makes the page 604 pixels wide.

### For the owner to decide

Vacuum, Oven and Windows are the chores in TICKET.md.

- **A skipped pin can still disappear without a word** (the first question in NOTES.md). Set Vacuum aside, pin Windows, start, and finish with nothing ticked. March 8 has no pin. The Finish dialog doesn't warn the cleaner, and the client's only clue is that the report lacks "Carried over". They may well assume that it's still asked for.
- **A carried pin can arrive locked** (the second question). Pin Oven, start on March 1, and only press Finish at noon on March 8. That books March 8 at 10:00 with Oven pinned, and the client never has a chance to unpin it.
- **Ticks don't outlast a poor signal.** A tick made offline was saved when the signal came back after 20 seconds, and not after 40. It's then unticked, with "The server can't be reached". A cleaner in a home with no signal can't keep the checklist.
- **An early start dates the work early.** Start March 8's visit on March 1, and tick and finish it on March 8. The chores are dated March 1, so weekly ones are due again at once. NOTES.md says so, but only a late start asks which day is meant.
- **One refusal still advises setting a basic aside where that can't help.** With Vacuum aside and Windows (140 minutes) pinned, shorten the visit to 100. It says "Unpin a chore or set a basic aside first". The ticket only asked about refusing a pin.
- **Anyone can join, and enough accounts could fill the server,** as README.md says. A home's sixth visit in a day is refused, but I didn't try to fill one.

### What I tried

- The built server against a model of my own, for 48,000 random steps in 400 homes. They carried 1,181 pins, and left 23 behind, each after a basic had been set aside. Among them were calls by a stranger, a client making the cleaner's calls, and 51 kills, each followed by a repeat of the last call.
- Five pins at once with Start, and then three Finishes at once, 40 times.
- The years 0 and 9999, old and unknown zone names, a time that the clocks skip, odd text in names, and made-up pages of past visits.
- Data from 7dc877e, before Start fixed the plan, with a visit under way. It opened unchanged, and Finish carried its pin.
- In scenes: late starts and finishes, lost and late replies, stale dialogs, unsaved details, and an unsent note when someone else signs in.
- In Chromium: double clicks, a device in another zone, sorting and searching, and 120 chores with the longest names on a phone.

A scene that leaves a tab open through one `wait(25h)` floods the server with requests. The same 25 hours in waits of ten minutes doesn't, so I put that down to the scene's jumping clock.

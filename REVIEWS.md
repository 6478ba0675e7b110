# Reviews

## January 8, 2027, at b7bad78

I found two small bugs, both on the page. I found none in the plan, the pins, the carrying over, who may see what, or what's saved.

### Bugs

1. **The search under Chores misses what the rows say.** Press "Try a sample home", open Chores, and search for "45 min", "week", "every visit" or "overdue". Each should find the rows that show those words: one, nine, three and three of them. Each finds none. "1 h" finds 13 of the 14 chores, though only "Wash the windows" takes that long. In the ticket's home, "1 h" finds five chores, and leaves out Bath, whose row says "1 h". Names and rooms are found as they should be.
2. **An address with a long word runs off a phone's screen.** Add a home whose address is `https://www.google.com/maps/place/14+Alder+Street/@51.5073509,-0.1277583,17z`, and open it as its cleaner, 360 pixels wide. The address should wrap, as a home's name and notes do. It's cut off at the edge, and makes the page 604 pixels wide.

### For the owner to decide

Vacuum, Oven and Windows are the chores in TICKET.md.

- **A skipped pin can still disappear without a word** (the first question in NOTES.md). Set Vacuum aside, pin Windows, start, and finish with nothing ticked. March 8 has no pin. The Finish dialog doesn't warn the cleaner, and the client's only clue is that the report lacks "Carried over". They may well assume that it's still asked for.
- **A carried pin can arrive locked** (the second question). Pin Oven, start on March 1, and only press Finish at noon on March 8. That books March 8 at 10:00 with Oven pinned, and the client never has a chance to unpin it.
- **Ticks don't outlast a poor signal.** A tick made offline was saved when the signal came back after 20 seconds, and not after 40. It's then unticked, with "The server can't be reached". A cleaner in a home with no signal can't keep the checklist.
- **An early start dates the work early.** Start March 8's visit on March 1, and tick and finish it on March 8. The chores are dated March 1, so weekly ones are due again at once. NOTES.md says so, but only a late start asks which day is meant.
- **One refusal still advises setting a basic aside where that can't help.** With Vacuum aside and Windows (140 minutes) pinned, shorten the visit to 100. It says "Unpin a chore or set a basic aside first". The ticket only asked about refusing a pin.
- **Anyone can join, and enough accounts could fill the server,** as README.md says. A home's sixth visit in a day is refused, but I didn't try to fill one.

### What I tried

- The built server against a model of my own, for 48,000 random steps in 400 homes. They carried 1,181 pins, and left 23 behind, each after a basic had been set aside. Among them were calls by a stranger, a client making the cleaner's calls, and 51 kills, each followed by a repeat of the last call.
- Five pins at once with Start, and then three Finishes at once, 40 times.
- The years 0 and 9999, old and unknown zone names, a time that the clocks skip, odd text in names, and made-up pages of past visits.
- Data from 7dc877e, before Start fixed the plan, with a visit under way. It opened unchanged, and Finish carried its pin.
- In scenes: late starts and finishes, lost and late replies, stale dialogs, unsaved details, and an unsent note when someone else signs in.
- In Chromium: double clicks, a device in another zone, sorting and searching, and 120 chores with the longest names on a phone.

A scene that leaves a tab open through one `wait(25h)` floods the server with requests. The same 25 hours in waits of ten minutes doesn't, so I put that down to the scene's jumping clock.

## January 8, 2027, again, at c0751a5

I looked where the review above didn't: touch and keyboard, accounts and mail, putting it online, upgrades and damaged data. I found four small bugs. None loses data, or shows anyone what isn't theirs. The code hasn't changed since that review, so its two bugs still stand.

### Bugs

1. **On a phone, the time bar crosses out a chore that's planned.** Press "Try a sample home" on a touch screen, tap Pin beside "Clean the oven", and then tap Unpin. "Wash the windows" is back in the plan, so the bar should draw it as it did before. It's faded and struck through, as if it had been pushed out, and still is 20 seconds later. It also reaches the next visit: pin the oven, start, tick the oven and finish, and next week's bar has the windows struck through. Pin and Unpin by keyboard do it too, but not by mouse. The list under the bar is right, and a reload clears it.
2. **`SMTP=log` doesn't print mail where README.md offers it.** "Putting it online" says "To print mail instead, set SMTP=log", so someone should be able to join with a code from the log. Set it with `HOSTS=app.example.com`, `STET_BEHIND_PROXY=https`, MAIL_FROM and SITE_URL, and try to join. That's refused with "This site can't send email yet", and the log says that the setting is only for development. It's the same on a local network, with HOSTS set and `STET_BEHIND_PROXY=none`. The refusal looks sensible, but README.md promises otherwise.
3. **A cleaner's name with a long word runs off a client's phone,** as an address does above. Join as `maria.fernandez.rodriguez.cleaning@gmail.com` in the Name field, and open one of her homes as a client, 360 pixels wide. "Cleaned by" should wrap the name, as "Who can see it" does. It's cut off, and makes each of the home's screens 390 pixels wide, and the list of homes 373.
4. **A home's bare address is an empty screen.** Take `/visit` off the address, leaving `/homes/ID`. It should show the next visit, or say that there's nothing there. It shows the tabs with nothing under them, under the title "Next visit". No link in the app leads there, and I had to change the address by hand.

### For the owner to decide

- **Correcting a zone can block edits to a chore for the rest of the day.** Finish a visit in a home that's in Pacific/Auckland, while it's still the day before in UTC, and then change the home to UTC. Renaming a chore that was ticked is refused with "That day hasn't come yet", though its "Last done" wasn't touched.
- **A keyboard user loses their place.** After Pin, Unpin, Set aside or Put back moves a chore to the other list, the next Tab starts again from the top of the visit, at "Start visit".

### What I tried

- Joining and resetting through a mail relay of my own, with addresses that it refused, put off or stalled on among good ones. Also an address that's taken, odd case and spaces, a wrong code, an earlier code, and a reset link after a change of password.
- A session that ends under the Finish dialog, and one that reaches its 30 days under a tick. The note was kept, and the tick was refused with a message. Also Back after signing out, signing out with unsaved details, and posts from another site's page.
- An invitation from end to end over plain http, as on a local network.
- In Chromium: double taps and clicks, quick ticks on a slow network, ten tabs at once, and Finish on two devices. Also six browser languages, a dark screen 320 pixels wide, the room filter, the last of 120 rows, odd numbers and half-typed dates.
- An upgrade from c2029e9 with a Finish dialog open across it, and going back, which was refused with the data intact. Also data from just before 01695d2, with a visit under way.
- Each data file cut short, changed by a bit or removed, and two servers on one folder. Each time the home was intact, or the server refused to start, except that a journal cut in half started without its later changes, and said so in the log.
- 100 homes of 120 chores each. Their list took 52 ms, and another user's pins weren't slowed. Also three pages of past visits, while another was finished.

I couldn't try `stet deploy docker` or its backup script, since this machine lacks Stet's extra tools. For the same reason `stet release --verify` built the release, but didn't verify it.

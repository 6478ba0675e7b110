# Notes

## Open questions

The brief leaves these open. Each says what the app does today.

- **Is "most overdue" counted in days, or against how often a chore is done?** In days past its due date. By the other measure a weekly chore would overtake a skipped monthly one, which would then lose its place.
- **Should spare time go to chores that aren't due yet?** It does, soonest due first, since the time is paid for.
- **When does a visit start?** At its booked time, or when the cleaner presses Start if that's earlier. If the cleaner moves a missed visit to a later time, or undoes an early start, it hasn't started, and pins open again.
- **How many is "a few" pins?** Three for a visit, shared by everyone in the home.
- **Does a skipped pin carry over?** No. The visit's report shows that it was skipped, and the client can pin it again.
- **Is anyone in charge?** No. Anyone can join, and whoever adds a home is its cleaner.

## Rules that always hold

### Who may see and do what

| | The home's cleaner | Its clients | Anyone else |
|-|-|-|-|
| See the home, its chores, its next visit and its past visits | Yes | Yes | No |
| Pin and unpin chores, until the visit starts | Yes | Yes | No |
| Change the home and its chores | Yes | No | No |
| Book, move, start and finish visits, and tick chores | Yes | No | No |
| Invite and remove clients, and see the invitation links | Yes | No | No |
| Leave the home | No | Yes | No |

### Visits

1. A suggested visit never runs over the booked minutes.
2. Pinned chores come first, and then the others, most overdue first. A chore is only left out if it doesn't fit in the time that's left.
3. A pin that wouldn't fit is refused. So is any other change that would make the pins too long for the visit.
4. Every chore that the pins push out is shown beside the pin that pushed it out.
5. Nobody can change the pins once the visit has started.
6. A skipped chore keeps its place among the overdue.

### Homes

7. People see only their own homes. To anyone else, a home looks as if it didn't exist.
8. Only a home's cleaner can change the home, its chores or its visits.
9. Nobody becomes a client without an invitation from the cleaner, and each invitation works once.

# Notes

## Open questions
The brief leaves these open. Each says what the app does today.

- **What should a rider do when their own pier is closed?** They wait for it to open, or walk to another pier by a footpath that the dispatcher has entered, whichever arrives first. If neither works, they're told that there's no boat.
- **Which notices are "responsible" when several overlap?** A set that explains the whole change with none to spare, and any other notice that could stand in for one of those. So two notices that cancel the same boat are both shown, but a delay to a canceled boat isn't.
- **Is a pier that's closed "07:00–09:00" open at 09:00?** No. Both ends count, which is the safer reading.
- **Do two delays to one boat add up?** Yes. To correct a delay, withdraw it and post another.

## Rules that always hold
Who may do what:
- A visitor can only join, sign in or reset a password. Whoever joins is a rider.
- A rider reads the notices and the timetable, and saves, changes and deletes their own journeys.
- Only a dispatcher changes the piers, the footpaths or the boats, or posts or withdraws a notice. Dispatchers can also invite and disable riders.
- An admin is a dispatcher who also gives out roles.

What a rider can count on:
- Nobody else sees or changes my journeys, or can tell that I have any. That includes dispatchers and admins.
- I'm never told to board or land at a pier while it's closed.
- A closed pier that my boat merely passes changes nothing.
- I'm never told to take a canceled boat, or one that leaves before I can reach it.
- Of the trips that I could make, I'm shown the one that arrives first.
- When a notice is withdrawn, my arrival time is what it would be had that notice never been posted, to the minute.
- If my trip has changed, I'm shown the notices that changed it. If it hasn't, I'm shown none.

What's saved:
- A notice is never reworded or erased. It can only be withdrawn, and that's final.
- Nobody posts a notice for a day that has passed.
- No two piers share a name or a place on the line.

## Other rules
- Every date and time is Bangkok's, wherever the reader is.
- Every boat runs the whole line and calls at every open pier. A trip uses one boat.

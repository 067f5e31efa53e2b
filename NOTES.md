# Notes

## Rules that always hold
Who may do what:
- A visitor can only join, sign in or reset a password. Whoever joins is a rider.
- A rider reads the notices and the timetable, and saves, changes and deletes their own journeys.
- Only a dispatcher changes the piers, the footpaths or the boats, posts or withdraws a notice, or changes a delay's minutes. Dispatchers can also invite and disable riders, and nobody else sets another person's name.
- An admin is a dispatcher who also gives out roles.
- Disabling or demoting an admin deletes, in the same step, every unaccepted invitation whose role is then dispatcher or admin, whoever sent it. People warns admins of that. An admin who is already disabled counts too, but not one who has yet to accept their own invitation.

What a rider can count on:
- Nobody else sees or changes my journeys, or can tell that I have any. Nor do they learn when I must arrive, how much earlier I can come, or what I'm offered. That includes dispatchers and admins.
- I'm never told to board or land at a pier while it's closed.
- A closed pier that my boat merely passes changes nothing.
- I'm never told to take a canceled boat, or one that leaves before I can reach it.
- I'm shown the trip that arrives first, and I'm only sent on foot if my own pier is closed when that boat comes.
- When a notice is withdrawn, my arrival time and my offer are what they would be had that notice never been posted, to the minute.
- When a delay's minutes are changed, my trip counts either the old figure or the new one, never both and never neither.
- However often a delay's minutes were changed, one withdrawal leaves my trip as if there had been no such delay.
- If my trip has changed, I'm shown the notices that changed it, including any whose withdrawal would change it again. If it hasn't, I'm shown none.
- I'm never told to come earlier than I need to, and never told that it won't help when an allowed start would.
- An earlier start's trip is the very one that I'd be shown had I saved that minute, so it keeps every promise of a suggested trip.
- An offer never changes my saved journey, my suggested trip or the notices that are blamed for it.

What's saved:
- A notice is never reworded or erased. It can only be withdrawn, and that's final.
- Nobody posts a notice for a day that has passed.
- No notice, whether it's posted or comes from a change of minutes, says exactly what another does on any of its days, unless that one was withdrawn. Boats are only the same if they're given in the same way, so "Boat 3" isn't "those that set out 07:35–07:45". The refusal names the other notice. Whoever posts a repeat is told to use Change minutes if it's a delay, and otherwise to withdraw the other first.
- Whatever is refused changes nothing.
- A notice that can still be withdrawn never loses the pier that it names, or a boat that it names by number. Such a removal is refused, with any boats that were ticked alongside, and the refusal gives the oldest of those notices.
- A journey's time to arrive by, if it has one, is on the same day and later than when its rider reaches the pier. They can come 0 to 180 whole minutes earlier.
- No two piers share a name or a place on the line.

## Other rules
The line:
- Every date and time is Bangkok's, wherever the reader is.
- Every boat runs the whole line and calls at every open pier. A trip uses one boat.
- A boat takes as long in either direction.
- A boat sets out from whichever pier is at the end. So adding, moving or removing that pier shifts its times at all the others, and the dispatcher is warned.
- Boats are numbered as they're added, and a number is never used again. No two set out the same way at the same time.
- The sample line can only be loaded if no pier has ever been entered.

Journeys and trips:
- A rider can save ten journeys.
- Journeys and timetables are shown from today on. A link to an earlier day shows today.
- A rider's journey never stops a pier's removal, since that would give it away. The rider is asked to choose another pier.
- A journey can use the previous day's boats that are still running. At midnight a rider's page moves on to the next day's journey, even if they're still waiting.
- A rider who reaches the pier in the same minute as the boat catches it.
- A rider whose own pier is closed waits for it to open, or walks to another pier by a footpath that the dispatcher has entered, whichever arrives first. If neither works, they're told that there's no boat.
- If two trips arrive together, the one with less walking wins, then the boat that's less late, then the one that sets out first, and then the piers that were entered first.
- A delay can make a rider early, by letting them catch the boat before their usual one.
- When notices overlap, the rider is shown a set that explains the whole change with none to spare, any other notice that could stand in for one of those, and any whose withdrawal would change the trip. So two notices that cancel the same boat are both shown, but a delay to a canceled boat isn't, unless it's long enough to have the same result. If a closure and several cancellations would each strand a rider, the cancellations are only shown if they were posted later.

Notices:
- A delay is 1 to 180 whole minutes, and two to one boat add up.
- Both ends of a notice's hours count, so a pier that's closed "07:00–09:00" is still closed at 09:00.
- A closure goes by when the boat really reaches the pier. The hours of a cancellation or a delay go by when the boat is timetabled to set out.
- A notice's hours apply on each of its days, and can't run past midnight. A closure can be withdrawn until its last day is over. A notice about boats can be for one more day, since they may run past midnight.
- A new cancellation or delay has to be about boats that run on one of its days, canceled or not. That goes for each boat that it names by number, and otherwise for at least one that sets out in its direction and hours.
- In the form, a notice's last day follows its first until the dispatcher enters one.
- The board lists every notice that can still be withdrawn, and the 20 newest of the rest.

Changing a delay's minutes:
- A delay under "Today" or "Coming up" can be given any other figure, even if its boats have since left the timetable. That figure is the whole of the delay.
- A change withdraws the delay's notice and posts another in its place, in one step. The new one has a new number, the same boats, pier, last day and reason, and begins today, or on the old one's first day if that's still ahead. The board lists the old one as "Replaced".
- Boats that set out before the day of a change keep the figure that they had, until the delay is withdrawn. The new notice gives that figure too.
- A dispatcher is refused, and told why, if the delay has been changed, withdrawn or has ended since they opened the form. That holds even if it was changed back. A withdrawal of a replaced notice is refused too.

Being on time:
- Until its rider says otherwise, a journey has no time to arrive by, and they can come 60 minutes earlier.
- A journey's target for a day is its time to arrive by, or else that day's usual arrival, with no notices. A trip is on time if it arrives at or before the target, any walk included. With no target, any trip is on time.
- A rider who gave a time to arrive by is told their minutes to spare, or how many minutes late they are.
- If the suggested trip isn't on time, or there's no boat, the rider is offered one earlier start: a minute to be at their own pier, even if they're to walk on from there. A day off, or a journey whose pier was removed, gets none.
- A start is allowed if it's before the usual time, by no more than the rider can come earlier, and neither before 00:00 on that day nor before the current minute.
- The offer is the latest allowed start whose trip is on time. Failing that, it's the latest of those whose trips arrive soonest, if that's sooner than any suggested trip, and the rider is told how late it still is. Failing that too, they're told that coming earlier won't help.
- With no time to arrive by, an offer that's still late says "later than usual". With no target at all, it just gives its arrival.
- A journey's own badge compares its trip with the usual one, as in "10 min later than usual" or "10 min earlier than usual". So it can read "As usual" above "5 minutes late".
- A rider who is offered a start isn't told to plan another way. No notice is blamed for what it does to an offer.
- A day of the week is marked by its worst journey: "As usual", "Changed", "Late" or "No boat". "Late" is for a suggested trip that misses a time to arrive by which the rider gave, whether or not notices caused that or an earlier start helps.

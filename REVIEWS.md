# Reviews

## 2027-01-08, at a209dbb
One bug was found, and it takes an unusually bad day. No wrong trip, lost data or leak of a journey was found.

### What was tried
- 24,000 answers of the built server were compared with a model written for this review, on 120 random lines with night boats, footpaths, changed minutes, withdrawals and a kill and restart. Every trip and offer agreed, and every notice that a changed trip hung on was shown.
- Changing minutes: odd figures and notice numbers, 30 calls at once (one won), a visitor, a request from another site, a double click, lost replies, a form left open past midnight, and a screen 320 px wide.
- The page: two riders on one device, editing a journey that another device had replaced, a removed pier, mistakes in the notice form, a Thai browser in another time zone, bad links, the year 9999 and random clicks.
- A dispatcher inviting or deleting other people's accounts, Thai and odd names for piers, and days with up to 522 notices on a line of 602 boats.

### Bug: a rider gets no answer on a day when many delays and cancellations strand them
**Input.** Take the line and journeys of test/busy_day.mjs. It has 40 piers 3 minutes apart, and a boat each way every 3 minutes from 05:00 to 20:00. One rider has ten journeys from pier 1 at 07:00, to piers 31 to 40, and can come 180 minutes earlier. Post these for tomorrow, in either order, and ask `outlook/mine` for that day:
- 29 delays of 1 minute to all boats, one from each of piers 2 to 30.
- 261 cancellations, one for each of boats 41 to 301.

**Right answer.** "No boat" for each journey, with its notices and offer, within seconds. README.md says that ten journeys are replayed in good time on a large line with hundreds of notices, and busy_day.mjs allows 10 s.

**What it did.** After 30 s it replied 504, "the request took too long", on every try. So the rider isn't told that they're stranded. With 10 of the delays it took 10 to 14 s, and with none, 1 to 2 s. One journey alone took 4 s. With the same boats canceled by one notice, it took 0.25 s. The board and other days still answered at once.

### For the owner to decide
README.md or NOTES.md names each of these, so they aren't counted as bugs. They're on the ticket's line, with piers A to D and boats 1 to 4.

Still open in NOTES.md:
1. **A night boat's delay can't be corrected after midnight.** A boat that sets out at 23:55 is delayed 30 minutes until further notice, and at 00:01 that's changed to 3. The change is accepted, but a rider at B is still told to board at 00:35, under the heading "Boat 5 delayed 3 min". If it's really 3 minutes late, it leaves at 00:08. A delay for that one day can't be changed at all by then.
2. **A change can count one delay twice.** Boat 3 is reported as 5 minutes late by one notice, and as 8 by another. Correcting the 5 to 8 is accepted with no warning, and the rider is told 16 minutes and shown two notices that read alike. Posting that second 8 would be refused.

Already settled, but a rider can still be told "No boat" when there's a way:

3. A is closed, and is a 5-minute walk from B. A rider who reaches A at 08:01 could walk to B for Boat 4 at 08:10, but isn't sent after a boat that has passed their pier.
4. A is closed, and a rider from A to B is told to plan another way, with no word of the footpath between the two.
5. A rider who reaches A at 23:55 isn't told of a boat at 00:05.

Two small things: a repeated delay is still refused with "To change it, withdraw it first", which is the habit that "Change minutes" was meant to end. And at 320 px, the clock in that form sits on a row by itself, at the right.

## 2027-01-08, a second review, at 3a7e762
No new bug was found. The code is the same as for the review above, so its bug still stands.

### What was tried
- Old data: stores written by 192fa44, 878c798 and 9431998 were opened by this build. Journeys, sessions and notices survived, old journeys got their 60 minutes, and an old delay's minutes could be changed. Each old build then refused the upgraded store.
- Crashes: 25 kills during some 6,900 changes of minutes always left one standing delay, and lost no change that had been confirmed. A second server on the same folder didn't start. With each data file cut in half in turn, the server either refused to start or still had the last change.
- Accounts: inviting someone twice, inviting a member, joining while invited, a disabled person's invitation, a reset link used twice, and two admins disabling each other at once (one was left).
- Privacy outside the listed calls: an admin's live connection neither woke nor changed when a rider saved a journey. Back after signing out showed no journey. Nor did a session that ended under an open editor, after Escape, as a visitor, or once another rider signed in.
- Chromium, with real keys: half-typed and impossible dates and times, the boat picker, stale pier and boat editors, removing boats after a search, and the timetable as it's scrolled or gains a pier.
- Load: 500 callers asking for an outlook every two seconds, on the line of 602 boats with 20 notices, each got it within 15 ms. Eight pages open on the slow day above, with one journey each, didn't hold up the dispatcher.
- 60 random days of up to 150 notices, on that line with 77 footpaths. Ten journeys took at most 0.4 s, and all 443 trips and offers agreed with the timetable.

### For the owner to decide
An owner could have wanted each of these, so they aren't counted as bugs. The boats are on the ticket's line.

1. **A removed admin can get back in by an invitation that they sent earlier.** An admin invites a second address of their own as an admin, and is then disabled or demoted. The link still works. In the trial, the new account then disabled the admin who had demoted them. People does list the invitation, which can be deleted, but doesn't say who sent it. Neither README.md nor NOTES.md mentions this.
2. **A boat that's still running after midnight can't be canceled.** Boat 5 sets out at 23:55, and a rider reaches B at 00:03. At 00:01, a cancellation for yesterday is refused. "All boats canceled" for today is accepted, but the rider is still told to board at 00:05, with "Your trip isn't affected." This follows from NOTES.md's rules, and is akin to item 1 above.
3. **Entering a boat again undoes its cancellation, with no warning.** Cancel Boat 3 for tomorrow, remove it, and add a boat at the same 07:40, as when retyping a timetable. That's Boat 5, so the rider is told "As usual" and to take it, while the board still says "Boat 3 canceled". Removing a pier that a notice names is refused, but removing a boat isn't.
4. **A notice whose hours match no boat is accepted, with no warning.** A dispatcher who means the boat that's at B at 07:50 cancels those that set out 07:45–07:55. It set out at 07:40, so nothing is canceled and its riders are told "As usual". Naming a boat that doesn't run on those days is refused.

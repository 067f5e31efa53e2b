# Reviews

## 2027-01-08, at a209dbb
One bug was found, and it takes an unusually bad day. No wrong trip, lost data or leak of a journey was found.

### What was tried
- 24,000 answers of the built server were compared with a model written for this review, on 120 random lines with night boats, footpaths, changed minutes, withdrawals and a kill and restart. Every trip and offer agreed, and every notice that a changed trip hung on was shown.
- Changing minutes: odd figures and notice numbers, 30 calls at once (one won), a visitor, a request from another site, a double click, lost replies, a form left open past midnight, and a screen 320 px wide.
- The page: two riders on one device, editing a journey that another device had replaced, a removed pier, mistakes in the notice form, a Thai browser in another time zone, bad links, the year 9999 and random clicks.
- A dispatcher inviting or deleting other people's accounts, Thai and odd names for piers, and days with up to 522 notices on a line of 602 boats.

### Bug: a rider gets no answer on a day when many delays and cancellations strand them
**Input.** Take the line and journeys of test/busy_day.mjs. It has 40 piers 3 minutes apart, and a boat each way every 3 minutes from 05:00 to 20:00. One rider has ten journeys from pier 1 at 07:00, to piers 31 to 40, and can come 180 minutes earlier. Post these for tomorrow, in either order, and ask `outlook/mine` for that day:
- 29 delays of 1 minute to all boats, one from each of piers 2 to 30.
- 261 cancellations, one for each of boats 41 to 301.

**Right answer.** "No boat" for each journey, with its notices and offer, within seconds. README.md says that ten journeys are replayed in good time on a large line with hundreds of notices, and busy_day.mjs allows 10 s.

**What it did.** After 30 s it replied 504, "the request took too long", on every try. So the rider isn't told that they're stranded. With 10 of the delays it took 10 to 14 s, and with none, 1 to 2 s. One journey alone took 4 s. With the same boats canceled by one notice, it took 0.25 s. The board and other days still answered at once.

### For the owner to decide
README.md or NOTES.md names each of these, so they aren't counted as bugs. They're on the ticket's line, with piers A to D and boats 1 to 4.

Still open in NOTES.md:
1. **A night boat's delay can't be corrected after midnight.** A boat that sets out at 23:55 is delayed 30 minutes until further notice, and at 00:01 that's changed to 3. The change is accepted, but a rider at B is still told to board at 00:35, under the heading "Boat 5 delayed 3 min". If it's really 3 minutes late, it leaves at 00:08. A delay for that one day can't be changed at all by then.
2. **A change can count one delay twice.** Boat 3 is reported as 5 minutes late by one notice, and as 8 by another. Correcting the 5 to 8 is accepted with no warning, and the rider is told 16 minutes and shown two notices that read alike. Posting that second 8 would be refused.

Already settled, but a rider can still be told "No boat" when there's a way:

3. A is closed, and is a 5-minute walk from B. A rider who reaches A at 08:01 could walk to B for Boat 4 at 08:10, but isn't sent after a boat that has passed their pier.
4. A is closed, and a rider from A to B is told to plan another way, with no word of the footpath between the two.
5. A rider who reaches A at 23:55 isn't told of a boat at 00:05.

Two small things: a repeated delay is still refused with "To change it, withdraw it first", which is the habit that "Change minutes" was meant to end. And at 320 px, the clock in that form sits on a row by itself, at the right.

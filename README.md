# Khlong Notices

A disruption board for one canal boat line in Bangkok. A dispatcher enters the piers and the timetable, and posts or withdraws notices of closed piers, canceled boats and delays. Riders save their usual journeys. For each day, the app replays those under all the notices, and shows the boat to take, the new arrival time and the notices responsible. If a rider's pier is closed, it can send them on foot to an open one.

A rider can also say when they must arrive, and how much earlier they can come. If they'd be late or have no boat, they're offered the latest start that gets them there on time, or else the one that comes closest.

A dispatcher can change a delay's minutes in one step. That replaces its notice with a new one, from today on.

It has three limits:
- **Every trip has a boat.** A rider whose pier is closed may be sent the long way round, or told that there's no boat, though a footpath joins their two piers.
- **The next day's boats aren't offered.** A rider who reaches the pier at 23:55 isn't told of the 00:05 boat.
- **After midnight, last night's boat can't be canceled, delayed or given a new figure.** A notice goes by the day that a boat sets out, and can't begin on a day that has passed.

## Starting it

    ADMIN_EMAIL=you@example.com ADMIN_PASSWORD=choose-a-password stet run --watch

Open http://127.0.0.1:8081 and sign in. Enter your own piers and boats, or press "Load a sample line" and save a morning journey from Bang Kapi to Asok. This needs Node 22.15 or later.

Anyone can join as a rider, with a code that's mailed to them, and `stet run` prints that mail. An admin appoints dispatchers under Your account, then People. Admins can demote or disable each other, which also deletes every unaccepted invitation to be a dispatcher or an admin.

## What's proved
`stet prove --thorough` shows these of a suggested trip, for any line and notices. They're stated by src/rulebook.stet, which calls none of the app's code.
- It never boards or lands at a pier that's closed at that minute.
- It's on a boat from the timetable that goes the rider's way and isn't canceled, at that boat's times with its delays added, and the rider can reach it in time.
- Its boat sets out on that day or the day before, and hasn't yet passed the rider's own pier when they get there. So nobody is sent after a boat, even one that they could outwalk.
- It uses the rider's own pier unless that's closed when the boat comes, and then one that's a footpath away, with that footpath's minutes.
- Of the trips that keep those four rules, none arrives sooner, and ties go as NOTES.md says. A rider is only told that there's no boat if no trip keeps them.
- Closing a pier doesn't change the trip, unless it's closed just as the rider would board or land there, or it's one of their own and is closed when a boat going their way comes. That holds whatever else is closed, and in any order of the notices.

These of the notices that are blamed:
- An unchanged trip is blamed on none.
- A changed trip is blamed on a set that explains it with none to spare. It's also blamed on any notice that could stand in for one of those, or whose withdrawal would change the trip, and on no others.
- A closure is only blamed if it's of the rider's own pier, or of one that's a footpath from an own pier that another notice closes. In the second case, either that other notice is blamed too, or withdrawing the closure would change the trip.

These of an earlier start:
- It's offered just when NOTES.md says, and is the allowed start that its rules choose, with the right minutes earlier and minutes late.
- Its trip is the one that would be suggested for that minute, under all the notices. So all that's proved of a suggested trip holds of it, though no notices are blamed for it.
- Nobody is told to come earlier than they need to. From any later minute, every trip is late, and arrives after the one that's offered.
- Nobody is told that coming earlier won't help if any allowed start has a trip that arrives sooner.

These of changing a delay's minutes:
- It succeeds just for a delay that hasn't ended or been withdrawn, and a figure that it doesn't already have, and that no standing delay gives for the same boats and pier on a day that the new figure would cover. A change that's refused changes nothing.
- It withdraws that notice, posts one with the same boats, pier, last day and reason, and changes nothing else.
- Each boat that the delay held up then counts it exactly once, and no other boat counts it. Boats that set out from today on get the new figure. Yesterday's keep the one that they had, even if they're still running.
- One withdrawal then leaves every rider's outlook as it would be without that delay, however often it had been changed.

And these of the rest of the server. A rider's outlook is all that they're sent about their journeys: the trips, the notices that are blamed, the offers and the week's marks.
- Each journey in an outlook is replayed by the rules above, on the saved line, for the day that was asked for, or for today if that day has passed.
- Each notice that hasn't been withdrawn counts once, and no other counts. Those that ended before yesterday are left out, and can't touch a boat that the rider could take.
- A journey's offer and its minutes to spare follow from those same notices, the rider's saved settings and the current minute in Bangkok. A day off, or a journey whose pier was removed, gets neither.
- Any notice that could still affect a rider can be withdrawn, and neither a pier that it names nor a boat that it names by number can be removed.
- A withdrawal changes that notice and nothing else. Every rider's outlook is then exactly what it would be without that notice. So posting one and withdrawing it brings back the outlook that they had.
- A notice is saved as it was posted, and can't begin on a day that has passed in Bangkok. It's never reworded, erased or brought back. None is posted that says exactly what a standing one does for any of its days.
- A cancellation or a delay by direction and time is only posted if it covers a boat in the timetable.
- The timetable has the day's boats, and gives their times, cancellations and closed piers by the same rules.
- No reply or refusal depends on another rider's journeys or their settings. Only one function can look inside a journey, and only for its owner.
- Nobody changes someone else's journey. Saving, editing or removing one changes none of the app's data but that rider's journeys, and an edit or a removal changes just the one that it names.
- Only a dispatcher or an admin changes the line, or posts, replaces or withdraws a notice. Who can be given those roles, and by whom, is only tested.
- A removed pier's id or boat's number is never used again.

Where the proofs stop:
- They say what the server replies, if it does, and nothing of how long that takes. What a form sends and what a screen shows are only tested.
- They trust Stet's libraries, including its store and that sign-in finds the right user.
- The proof of privacy covers the calls that are listed in src/privacy.stet, which leaves out those for accounts, apart from `my_name`. A call that isn't listed can only read its caller's journeys, and only through one that is.
- The proofs that a withdrawal restores the outlook, and that no notice counts twice, rest on each being saved under its number, which is checked at run time.
- Two notices about the same holdup still add up if they differ in their minutes, their pier or how they give their boats.
- If several sets of notices would explain a trip, the proofs don't say which is chosen.

## What's checked at run time
A change is refused if it would save a notice under another's number, add a delay that repeats a standing one, give two piers one name or place, or let a rider set someone else's name. So is a journey whose time to arrive by isn't after its rider reaches the pier, or whose minutes earlier aren't 0 to 180, and a delay that isn't 1 to 180 whole minutes.

## What's only tested
`stet test --thorough --scripts` covers the rest:
- That the rulebook says what was meant. Trips and offers are compared with answers worked out by hand, and with a separate model on random lines.
- That closing a pier which is merely passed doesn't change which start is offered.
- That journeys, piers, footpaths and boats are saved as they were entered, that a rider gets all of their journeys back, and when one of those or a new notice is refused.
- That a journey which is sent without the two settings gets their defaults. For journeys that were saved without them, `stet check` compares the types with saved/, and no test opens an old store.
- That disabling or demoting an admin deletes the waiting invitations to be a dispatcher or an admin, and that no other change to an account deletes any.
- That a boat which no notice names can be removed, and that a notice which does cover a boat is accepted.
- The reason that a dispatcher is given when a removal, a notice, a change or a withdrawal is refused.
- The board's lists and badges, the order of journeys, the count of notices, which day the timetable shows, "This boat has left", and marking each day of the week by its worst journey.
- That the exports for accounts give no journey away. A scene is played with one and without, and with different settings, and all that an admin, another rider and a visitor are sent is compared.
- That ten journeys are replayed within ten seconds, each allowing 180 minutes, on a large line with about 300 notices. The worst days that are tested take a few seconds. One with some 260 separate closures of the rider's own pier, and 29 delays, was only timed by hand, and took 6 to 11.
- Which set of notices is blamed, if several would explain a trip.
- Everything on the page, as well as stale screens, lost replies, two dispatchers or devices at once, crashes and restarts.

slow/slips.mjs makes deliberate mistakes in a clone, and fails unless a proof or a test notices each one. It takes some minutes.

## Reading the code
NOTES.md has the rules. share/ has the types that the server and the page both use. In src/, start with rulebook.stet, then sailings, planner, replay and earlier.stet, which are pure functions, and then state and access.stet. withdrawal, one_figure and privacy.stet hold proofs that compare two runs. The screens are in site/src/.

The page uses Stet's look, data table, dialogs, toasts, tabs, MultiSelect and icons. These parts were left out:
- extra/sortable, since a pier's minutes already fix its place, and a drag couldn't say what they become.
- The data table's editable grid, since a boat's times all follow from when it sets out.
- SearchableSelect, since a line has few piers, and a plain select is quicker on a phone.

## Putting it online
Stet's pages are experimental.

For a hosting service, run `stet release --verify --target x86_64-linux-gnu` and then `stet deploy docker`, which adds a Dockerfile and out/backup. Ship everything in out/, and give it these settings. `stet doc DEPLOY BACKUPS` has the rest.
- HOST=0.0.0.0 serves other machines, and PORT is 8080 by default. HOSTS lists the names that people call it by, separated by commas, such as notes.example.com or a router's nas.lan or nas.fritz.box. The server refuses any other, apart from an address or a local name such as localhost.
- STET_BEHIND_PROXY=https says that a proxy in front of it handles TLS. With no proxy, as on a local network, set it to `none`. Passwords and cookies then travel unencrypted.
- DATA is the folder that it saves in, which has to be on a disk that lasts. After the first start, set DATA_THERE=1, so that it won't start empty if that disk is missing. Back it up with `out/backup --from FOLDER --to NEW_FOLDER`, and never with cp.
- ADMIN_EMAIL and ADMIN_PASSWORD add an admin. Use an address that's yours, since its mail can reset the password. If no admin can sign in, a new address adds another.
- SMTP is the mail relay's HOST:PORT, and SMTP_LOGIN is user:password@HOST if it needs a login. MAIL_FROM is the sender's address, and SITE_URL is where a mail's links lead.

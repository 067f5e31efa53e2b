# Khlong Notices

A disruption board for one canal boat line in Bangkok. A dispatcher enters the piers and the timetable, and posts or withdraws notices of closed piers, canceled boats and delays. Riders save their usual journeys. For each day, the app replays those under all the notices, and shows the boat to take, the new arrival time and the notices responsible. If a rider's pier is closed, it can send them on foot to an open one.

## Starting it

    ADMIN_EMAIL=you@example.com ADMIN_PASSWORD=choose-a-password stet run --watch

Open http://127.0.0.1:8081 and sign in. Enter your own piers and boats, or press "Load a sample line" and save a morning journey from Bang Kapi to Asok. This needs Node 22.15 or later.

Anyone can join as a rider, with a code that's mailed to them, and `stet run` prints that mail. An admin appoints dispatchers under Your account, then People. Admins can demote or disable each other.

## What's proved
`stet prove --thorough` shows these of the planner, for any line and notices:
- A suggested trip never boards or lands at a pier that's closed at the minute shown, and never boards before the rider can get there, with the walk that it shows. Finding that walk is only tested.
- If one of the day's boats can take a rider between their own two piers, they're shown a trip that arrives no later. A boat that's found to be canceled is never suggested. Listing the day's boats, and working out their times and which are canceled, is only tested.
- While no notice closes a rider's own piers, adding a closure of any other leaves their trip exactly as it was.
- A trip is blamed on at least one notice if it differs from the usual one, and on none if it doesn't.

And these of the server:
- The notices that are fetched for a replay include none that was withdrawn, and every other that hasn't ended.
- Only one function can look inside a saved journey, and it does so only for the user who owns it. No mutation changes someone else's.
- Only a dispatcher or an admin changes the line, or posts or withdraws a notice.
- A notice is never reworded, erased or brought back, and never begins before the day that it's posted. Telling Bangkok's date is only tested.

## What's only tested
`stet test --thorough --scripts` covers the rest:
- Arrival times, with delays, walks and boats that run past midnight. They're compared with answers worked out by hand, and with a separate model on random lines.
- That a withdrawal restores the arrival to the minute, and just which notices are blamed.
- That a passed pier changes nothing for a rider who is already being sent on foot.
- That no reply gives a journey away. A scene is played with one and without, and what an admin, another rider and a visitor are sent is compared.
- Everything on the page, as well as stale screens, lost replies, two dispatchers at once, crashes and restarts.

## Reading the code
NOTES.md has the rules and the open questions. share/ has the types that the server and the page both use. In src/, start with sailings, planner and replay.stet, which are pure functions, and then state and access.stet. The screens are in site/src/.

The page uses Stet's look, data table, dialogs, toasts, tabs, MultiSelect and icons. These parts were left out:
- extra/sortable, since a pier's minutes already fix its place, and a drag couldn't say what they become.
- The data table's editable grid, since a boat's times all follow from when it sets out.
- SearchableSelect, since a line has few piers, and a plain select is quicker on a phone.

## Putting it online
Stet's pages are experimental.

For a hosting service, run `stet release --verify --target x86_64-linux-gnu` and then `stet deploy docker`, which adds a Dockerfile and out/backup. Ship everything in out/, and give it these settings. `stet doc DEPLOY BACKUPS` has the rest.
- HOST=0.0.0.0 serves other machines, and PORT is 8080 by default. HOSTS lists the names that people call it by, separated by commas, such as notes.example.com or a router's nas.lan or nas.fritz.box. The server refuses any other, apart from an address or a local name such as localhost.
- STET_BEHIND_PROXY=https says that a proxy in front of it handles TLS. With no proxy, as on a local network, set it to `none`. Passwords and cookies then travel unencrypted.
- DATA is the folder that it saves in, which has to be on a disk that lasts. After the first start, set DATA_THERE=1, so that it won't start empty if that disk is missing. Back it up with `out/backup --from FOLDER --to NEW_FOLDER`, and never with cp.
- ADMIN_EMAIL and ADMIN_PASSWORD add an admin. Use an address that's yours, since its mail can reset the password. If no admin can sign in, a new address adds another.
- SMTP is the mail relay's HOST:PORT, and SMTP_LOGIN is user:password@HOST if it needs a login. MAIL_FROM is the sender's address, and SITE_URL is where a mail's links lead.

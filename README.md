# Khlong Notices

Khlong Notices is a disruption board for one canal boat line in Bangkok. It tells each rider only what really changes their own trip.

A dispatcher enters the piers and the timetable, and posts notices of closed piers, canceled boats and delays. They can withdraw a notice, or change a delay's minutes. Riders save their usual journeys, and for each day the app shows the boat to take, when they'll arrive, and the notices responsible. A rider whose pier is closed may be sent on foot to an open one. A rider who would be late, or have no boat, is told whether coming to the pier earlier would help.

## Trying it
You need Stet, and Node 22.15 or later. Start the app with no saved data:

    ADMIN_EMAIL=you@example.com ADMIN_PASSWORD=choose-a-password stet run --watch

1. Open http://127.0.0.1:8081, and sign in with that address and password.
2. Press "Load a sample line". The board shows three notices, which begin today.
3. Press "Khlong Notices", at the top, and then "Add a journey".
4. Name it "To work", from Bang Kapi to Asok, and reach the pier at 07:30. Tick Sat and Sun too, and save it.
5. Choose tomorrow in the row of days.

You usually arrive at 08:12, but tomorrow's trip is "10 min later than usual":

    07:34  Board Boat 63 at Bang Kapi
    08:17  Get off at Prasanmit
    08:22  Reach Asok after 5 min on foot

Under "Why" are notice 1, which closes Asok, and notice 2, which delays the morning's boats. Above the trip, you're also offered an earlier boat. Four days from today the delay is over, so you arrive at 08:15 and only notice 1 is shown. Five days from today your trip is "As usual".

Anyone can join as a rider, with a code that's mailed to them, and `stet run` prints that mail. An admin appoints dispatchers under Your account, then People. Admins can also demote or disable each other.

## What's proved
`stet prove --thorough` proves the app's three promises, for any line and any notices.

1. **A suggested trip never boards or lands at a closed pier, and merely passing one doesn't change it.**
2. **Withdrawing a notice restores the arrival time to the exact minute.** All that a rider is sent about their journeys is then what it would be without that notice, even if it's a delay whose minutes were changed.
3. **Riders never see each other's saved journeys.** No reply or refusal about the line, the notices or journeys depends on another rider's journeys, even for an admin. Only a journey's own rider can change it.

It also proves these:
- **The trip is the quickest one.** It's on a boat from the timetable that isn't canceled, at that boat's times with its delays added, and the rider can reach it. They only walk if their own pier is closed when the boat comes. They're only told that there's no boat if no trip keeps these rules and the limits below.
- **The right notices are shown.** A changed trip comes with notices that explain the whole change, including any whose withdrawal would change it again. An unchanged trip comes with none.
- **Advice to come earlier is sound.** Nobody is told to come earlier than they need to. Nobody is told that it won't help if, by coming as early as they can, they could arrive sooner.
- **A changed delay counts once.** Boats that set out from today on get the new minutes, and yesterday's keep the old ones.
- **Notices stay as they were posted.** None is reworded, erased or backdated, or posted while another says exactly the same. One that may still affect a rider can be withdrawn, and its pier and numbered boats can't be removed.
- **Only dispatchers and admins change the line or the notices.**

The proofs are about what the server replies, and not how long it takes or what a screen shows. They trust Stet's libraries, including its store and sign-in. The proof of privacy covers the calls that src/privacy.stet lists, which leave out most of those for accounts. The proofs about withdrawal, and that no notice counts twice, rely on each notice being saved under its own number, which is checked at every change.

## What's only tested
`stet test --thorough --scripts` tests the rest:
- The rules that the proofs use, in src/rulebook.stet, say what was meant. Trips are compared with answers that were worked out by hand, and with a separate model on random lines.
- Passing a closed pier doesn't change the advice to come earlier.
- The expected notices are shown when several sets of them would explain a trip.
- Journeys, piers, footpaths and boats are saved as they were entered. Good changes are accepted, and bad ones are refused with the right reason.
- Accounts, roles and invitations follow NOTES.md, and the calls for accounts give no journey away.
- The screens show what the server sent, and the app copes with stale forms, lost replies, two people at once and crashes.
- Ten journeys are answered within ten seconds, on a line of 602 boats with about 300 notices.

No test opens data that an older release saved, though `stet check` compares its types with those in saved/. `node slow/slips.mjs` makes 45 deliberate mistakes in a clone, and fails unless a proof or a test notices each one. It takes some minutes.

## Limits
- **Every trip has a boat.** A rider whose pier is closed may be sent the long way round, or told that there's no boat, though a footpath joins their two piers. Nor are they sent after a boat that has passed their closed pier, even if they could outwalk it.
- **The next day's boats aren't offered.** A rider who reaches the pier at 23:55 isn't told of the 00:05 boat.
- **After midnight, last night's boat can't be canceled, delayed or given new minutes.** A notice goes by the day that a boat sets out, and can't begin on a day that has passed.
- **Two notices about one holdup add up,** if they differ in their minutes, their pier or how they give their boats.
- **One contrived day is slow.** With some 260 separate closures of the rider's own pier, and 29 delays, ten journeys took 6 to 11 seconds when they were timed by hand. The worst days that are tested take a few seconds.
- **The header's "Journeys" link doesn't work.** The app's name, beside it, leads to that page.

## Reading the code
NOTES.md has the rules. share/ has the types that the server and the page both use. In src/, start with rulebook.stet, then sailings, planner, replay and earlier.stet, which are pure functions, and then state and access.stet. shortcuts.stet only makes replay.stet quicker. withdrawal, one_figure and privacy.stet hold proofs that compare two runs. The screens are in site/src/.

The page uses Stet's look, data table, dialogs, toasts, tabs, MultiSelect and icons. These parts were left out:
- extra/sortable, since a pier's minutes already fix its place, and a drag couldn't say what they become.
- The data table's editable grid, since a boat's times all follow from when it sets out.
- SearchableSelect, since a line has few piers, and a plain select is quicker on a phone.

## Putting it online
Stet's pages are experimental.

For a hosting service, run `stet release --verify --target x86_64-linux-gnu` and then `stet deploy docker`, which adds a Dockerfile and out/backup. Ship everything in out/, and give it these settings. `stet doc DEPLOY BACKUPS` has the rest.
- HOST=0.0.0.0 serves other machines, and PORT is 8080 by default. HOSTS lists the names that people call it by, separated by commas, such as notes.example.com or a router's nas.lan or nas.fritz.box. The server refuses any other, apart from an address or a local name such as localhost.
- STET_BEHIND_PROXY=https says that a proxy in front of it handles TLS. With no proxy, as on a local network, set it to `none`. Passwords and cookies then travel unencrypted.
- DATA is the folder that it saves in, which has to be on a disk that lasts. After the first start, set DATA_THERE=1, so that it won't start empty if that disk is missing. Back it up with `out/backup --from FOLDER --to NEW_FOLDER`, and never with cp.
- ADMIN_EMAIL and ADMIN_PASSWORD add an admin. Use an address that's yours, since its mail can reset the password. If no admin can sign in, a new address adds another.
- SMTP is the mail relay's HOST:PORT, and SMTP_LOGIN is user:password@HOST if it needs a login. MAIL_FROM is the sender's address, and SITE_URL is where a mail's links lead.

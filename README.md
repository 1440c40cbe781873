# Minutes Up the Hill

This web app learns how long each alley and stairway of a hillside neighborhood takes, for a delivery cooperative. A dispatcher draws the landmarks and the paths between them. Couriers report the landmarks that they passed and the whole trip's minutes, and the app subtracts trips that differ by one *leg*, which is a path walked in one direction. It then finds the quickest known route, or the quickest order for a round of deliveries.

[NOTES.md](NOTES.md) has the rules, and [AGENTS.md](AGENTS.md) says where things are in the code.

## Running it
You need Stet, and Node 22.15 or later.

    ADMIN_EMAIL=you@example.com ADMIN_PASSWORD=a-long-password stet run --watch

Open http://127.0.0.1:8081, and sign in with that address and password. Everyone else is invited from the People screen, and `stet run` prints the mail that it would send them.

## From three trips to a route
1. Press "Draw the map". Slide "Foot to top" to the left, enter the name Depot, and press "Add landmark".
2. Press "New landmark", slide "Foot to top" to the middle, and add Bakery. Choose Depot under "New path to", and press "Add path". In the same way, add Chapel near the top, with a path to Bakery.
3. Open Report. Tap Depot and Bakery on the map, enter 4 minutes, and press "Save trip".
4. Report Depot, Bakery and Chapel in 11 minutes. The app says "Trip saved. It helps to time Bakery → Chapel."
5. Report Bakery and Chapel in 6 minutes.
6. Open Times. Bakery → Chapel takes **7 min**, which is 11 less 4, and Depot → Bakery takes **5 min**, which is 11 less 6. The legs downhill have no time yet.
7. Open Routes, and choose Depot as From and Chapel as To. The quickest known route takes **12 min**.

With more trips, a leg's time is the median of its positive differences. You can correct a trip's minutes or delete it in My trips. To explore a larger map instead, press "Try a sample" while the map is still empty.

## Planning a round
On Round, choose a start, up to 10 stops and a finish. A stop can be set to come after another, and "No stairs" keeps a cart to the alleys. Set "Leave at" to see when you'll reach each place. On the way, press Done at a stop, or "Report this part" to save that part as a trip and tick it off.

## What others can work out
The app never shows someone else's trip. But anyone who is signed in and tries can work out which trips have been made, and sometimes whose they are. The owner accepts that.
- **They can find the landmarks and the exact minutes,** however many trips there are. They report a trip that's one leg shorter or longer, correct it a minute at a time, and watch the leg's count of differences. What a trip "helps to time" gives some of that away too.
- **They can tell when, if they're watching,** since the map follows each report, correction and deletion at once. Someone who looks only afterward can't.
- **They can tell who, by ruling the others out.** That may be easy in a small team. An admin can be sure, by disabling everyone else for a while, and a dispatcher can do that to the couriers.
- **They can see what a removed person reported,** from how the times change. With thousands of trips, they may also tell roughly how many there were, and which were older.

Whoever can read the server's disk can read every trip, and its log says who reported, corrected or deleted one, and when. Any admin can demote or disable any other.

## Limits
### Trips and times
- A trip passes 2 to 60 landmarks, and takes 1 to 600 whole minutes. To change its landmarks, delete it and report it again.
- One mistyped trip can set the time of a leg that has little evidence, and the app doesn't question it.
- "Start over" on Report keeps the minutes that were typed.
- A disabled person's trips count until an admin presses "Remove for good" in People. Backups then keep what they had, and the store's files may for a day.

### Rounds
- A round is kept in the browser, so it doesn't follow its courier to another device. It outlasts a sign-out, and someone who opens the developer tools could read it.
- One untimed leg takes away every later clock time.
- Undo drops a Leave at that was entered after the tick.
- A slow double tap on Done can tick off two stops, which Undo mends.
- Finish can say "At another landmark" while none is chosen, and the plan then keeps its earlier finish.

### With no signal
- Round goes on working in a tab that has had it open, but misses later closures and times. Reloading or opening another tab needs the signal, and the other screens may too.
- Trips aren't queued. A save is tried for 30 seconds, and then has to be reported again. If it may have reached the server, the page waits for the signal to find out.
- If the page is reloaded or closed during a part's save, the trip may be saved without its stop being ticked off. Saving that part again then counts it twice.

### The screens
- A crowded map leaves out some labels, even one that could have fitted if others had moved. Zoom in, or in the editor pick the landmark. Every leg's time is on Times.
- Dots can overlap, labels can lie over paths, and labels appear only once the page's script has loaded.
- On a phone, several messages at once can hide the foot of the map for a few seconds.
- Typing again in a landmark field adds to the name that was just chosen, unless you leave the field first.
- A reload while the sample is loading leaves part of it, and it isn't offered again.
- An invitation that the mail relay refuses looks as if it was sent, and only the server's log says otherwise.
- An earlier version put trips and searches in addresses. The app ignores those, but only clearing the browser's history removes them.

### Size
- The times are worked out afresh whenever the map is read. With 100 landmarks, that took 0.06 s for 100,000 short trips, and 0.4 s for 1.4 million.
- Nothing limits reports. With 150,000 different trips of 60 landmarks, the map needs over 256 MiB and is refused to everyone, until their courier is removed. If trips fill the server's memory, nobody can sign in until it's given more. The owner accepts that.
- Ten stops on 100 landmarks took 0.05 s to plan and draw with 300 paths, and 0.15 s with 4,950. That was in Chromium, and not on a phone.

## What's proved
`stet prove --thorough` proves these for every input. The proofs trust Stet's store and its sign-in, and say nothing about a call that panics or never ends.

**Trips and the map.** The first three hold whichever code makes a change, unless it's an upgrade of the saved data.
- Only its courier saves, corrects or deletes a trip, except that their trips go when their account is removed. A new trip follows the paths.
- Times are learned from *tallies* of like trips. Each saved trip is tallied exactly once, and a deleted one isn't.
- Only a dispatcher or an admin changes the map or someone else's name, and changing the map changes no trip. A path joins two different landmarks on the map, and no other path joins them.
- A report that follows the paths is saved as it was sent. A correction or a deletion changes only that trip, and isn't refused to a courier who has seen it as it now is.
- A person is removed for good only if an admin asks and they're disabled. Deleting their trips changes nobody else's, and isn't called done until none is left.

**Times.** In the map that the server sends, a leg's time is exactly the median of the positive differences in its own direction. A leg with none has no time.

**Routes.** If a route can be made of usable legs that each have a time, the quickest is found, and its listed legs add up to its total. Otherwise a way is offered with no total, if there's any. Stairs are blamed just when there's a way with them and none without.

**Rounds.**
- A plan makes each remaining stop once, keeps every "after", and then goes to the finish, along usable legs. It has a total just when each of its legs has a time. If any such round has only timed legs, the plan has a total, and none of them is quicker.
- There's no plan just when a stop or the finish has been removed or can't be reached, and each of those is flagged with the right reason.
- No stop is repeated, or is the start or the chosen finish. None is ticked off twice, or before the one that it comes after. A new stop is accepted until there are ten or the finish is ticked off, and one that isn't waiting can be ticked off.
- A place has an arrival just when Leave at is set and every leg up to there has a time. It's Leave at plus the walking and the earlier doors, rounded up to the minute. Neither setting changes the plan.
- Ticking off a stop sets Leave at to the tick's time, unless it's empty. If nothing but Leave at has changed since, Undo brings back the round as it was.

**Labels** are given spaces that never overlap each other or a space that's kept for a dot, and never cross the edge.

**Privacy.** No call can open someone else's saved trip, or look one up by its landmarks or minutes. Who made other people's trips, and when, makes no difference to the map, to a courier's trips and recent routes, or to the reply to a report, a correction or a deletion. That says nothing of other calls, or of how long a reply takes.

That no two landmarks' names read the same isn't proved, but is checked on every save. A round's limit of ten stops is checked whenever they change.

## What's only tested
`stet test --thorough --scripts` runs the tests, which include the example above.
- Everything that the page shows is only tested, since the proofs cover the answers and not the screens. That includes measuring and drawing the labels, keeping a space for each dot, showing a label when there's room, which landmark a tap or a typed name takes, and which way the arrows point. Touch is Chromium's emulation.
- So is that a way with no total has the fewest untimed legs, and which order a round takes in a tie or with an untimed leg. Plans are compared with trying every order.
- So is the rest of a round: that it keeps what the courier chose, is planned from the right place to the right finish, refuses a circle of "afters", drops stops, ends, undoes other ticks, reads the phone's clock, and works with no signal.
- Tests show that nobody joins without an invitation, that only the right roles invite and disable people, that fair changes to the map are accepted, and that a fair removal is accepted and finishes.
- The server's code can read the tallies, and the keys that say who reported each trip and when. Tests show that no call sends those, and that the next person on a phone finds nothing of the last one's trips, searches or round.
- The whole server is compared with a plain list of trips, through corrections, deletions and crashes. Other tests cover lost replies and people acting at once. No test looks for a screen that ranks people, but the page is never sent whose trip is whose.

## Putting it online
Stet's pages are experimental. For a hosting service, run `stet release --verify --target x86_64-linux-gnu` and then `stet deploy docker`, which adds a Dockerfile and out/backup. Ship everything in out/, with these settings.
- HOST=0.0.0.0 serves other machines, and PORT is 8080 by default. HOSTS lists the names that people call it by, separated by commas. The server refuses any other, apart from an address or a local name.
- STET_BEHIND_PROXY=https says that a proxy in front of it handles TLS. With no proxy, set it to `none`, and passwords and cookies then travel unencrypted.
- DATA is the folder that it saves in, on a disk that lasts. After the first start, set DATA_THERE=1, so that it won't start empty if that disk is missing. Back it up with `out/backup --from FOLDER --to NEW_FOLDER`, and never with cp.
- ADMIN_EMAIL and ADMIN_PASSWORD add an admin. Use an address that's yours, since its mail can reset the password. If no admin can sign in, a new address adds another.
- SMTP is the mail relay's HOST:PORT, and SMTP_LOGIN is user:password@HOST if it needs a login. MAIL_FROM is the sender's address, and SITE_URL is where a mail's links lead.

## Stet's parts that it leaves out
The page uses Stet's look, data tables, zoomable, combobox, menus, dialogs and toasts. It has no sortable lists, since a trip has to follow the paths and the app orders a round. The editor doesn't zoom, since a drag there moves a landmark. A path's times are a link, since a phone can't show a tooltip. People isn't a data table, and a round's stops aren't a MultiSelect, since their rows are mostly controls.

# Minutes Up the Hill

A web app for a delivery cooperative in a hillside neighborhood. A dispatcher draws the landmarks, and the alleys and stairs between them. Couriers report the landmarks that they passed and the whole trip's minutes. If Depot → Bakery took 4 minutes and Depot → Bakery → Chapel took 11, that's evidence that Bakery → Chapel takes 7. The app draws the network with the times that it has learned, and finds the quickest known route, or the quickest order for a round of several stops.

    ADMIN_EMAIL=you@example.com ADMIN_PASSWORD=a-long-password stet run --watch

Open http://127.0.0.1:8081 and sign in with those. Draw the map, or press "Try a sample". People join only by invitation, from the People screen, and `stet run` prints the mail that it would send them. It needs Node 22.15 or later.

[NOTES.md](NOTES.md) has the rules, who may do what, and the questions that the owner has settled.

## Rounds
On the Round screen, choose a start, up to 10 stops and a finish. A stop can be set to come after another, and "No stairs" keeps a cart to the alleys, as it does on Routes. The plan follows each change at once. On the way, press Done at a stop, or "Report this part" to save that part as a trip and tick it off.

Set "Leave at", and each place that's left says when to expect the courier, as in "Arrive about 09:26". "Minutes at each door" counts in those clock times, and not in the total. Ticking off a stop moves Leave at to the phone's time, and Undo moves it back. A place has no clock time if a leg on the way to it has no time yet.

The page works out the plan, and keeps the round in the browser, under the courier's account. The server is never sent it, and it's in no address. So it doesn't follow them to another device. It outlasts a sign-out, and the app shows it to nobody else who signs in there, but someone who opens the browser's developer tools could read it.

### With no signal
Once Round has been open in a tab, it goes on working there, and the Round link and "Back to the round" bring it back at once, even while a save is waiting. It's planned on the map as that tab last saw it, so it misses later closures and times until the signal returns. "Report this part" opens its form, unless an earlier trip is still being saved. A save ticks off its stop only when the server says that it worked, and Done needs no signal.

There are limits:
- Reloading, or opening another tab, needs the signal, and the other screens may too.
- Trips aren't queued. A save is tried for 30 seconds, and then says that it failed, and the courier has to report it again. If it may have reached the server, the page waits for the signal to find out.
- If the page is reloaded or closed while a save is waiting, the trip may be saved without its stop being ticked off.

## A shared phone
A half-entered trip and the search of My trips are kept in the tab, under the courier's account, and are in no address or title. They last through a reload, and are erased when the courier signs out or someone else signs in. A lookup on Routes is in its address, and so in the history. Addresses that an earlier version left there may have a trip's landmarks or a search. The app ignores those, but only clearing the browser's history removes them.

## Removing a person
Disabling someone leaves their trips counting. An admin can then press "Remove for good" in People, which ends the account at once. The server deletes all their trips in the background, a thousand at a time, and goes on after a crash. The times follow as the trips go, and what the person drew stays. Their address can be invited afresh, which makes a new account with no trips. Backups keep what they had, and the store's files may for a day.

## Names and times on the map
Each label in turn takes the first of its places that's clear of the dots, the edge and the labels before it, or else is left out. A name tries below its dot, above it and to each side, and a path's times try five places along it. The order is a round's stop numbers; the ends of the route, the trip or the round's next part, or the landmark that's picked; the other stops' names; the route's other names; its times, or those of the picked landmark's paths; "Closed"; other names; and other times. An end's name or a stop's number may also stand up to 200 pixels off, with a line to its dot. Zooming in, up to 8 times, spreads the landmarks and keeps the labels' size. A closed path is striped, with or without its label.

The rule never moves a label to make room, so it may leave out one that could have fitted, and even an end's name or a number if dots fill all the space round it. A very short path's times may not fit at any zoom, but they're on the Times screen. Dots can overlap each other, and labels can lie over paths. The editor doesn't zoom, so pick a landmark there to see its name. Labels are measured in the browser, so they appear once the page's script has loaded.

A tap or a drag takes the landmark whose name it's on, or else the nearest dot within 18 pixels, even if dots overlap.

## What's proved
`stet prove --thorough` proves these for every input. The proofs trust Stet's store and its sign-in, and say nothing about a call that panics or never ends.

**Trips and the map,** whichever code makes the change, even code that's added later, unless it's an upgrade that converts the saved data:
- Only its courier saves, corrects or deletes a trip, except that their trips are deleted when their account is removed. A new trip follows the paths on the map.
- Times are learned from *tallies*, which count the trips that have just the same landmarks and minutes. Each saved trip is tallied exactly once, and a deleted one isn't.
- Only a dispatcher or an admin changes the map or someone else's name, and changing the map changes no trip.
- A path joins two different landmarks that are on the map, with no second path between them.

A report that follows the paths is accepted, and saved as it was sent. A correction changes only that trip's minutes, and a deletion removes only that trip. Neither is refused to a courier who has seen their trip as it now is. That a fair change to the map is accepted is only tested.

A removal ends an account only if an admin asks and the person is disabled. Deleting their trips changes nobody else's, and no landmark or path, and isn't called done until none of theirs is left. That a fair removal is accepted, and that it finishes, are only tested.

**Times,** in the map that the server sends, which has every landmark and path as it's saved:
- A leg's time is exactly the median of its positive differences, and is halfway between the middle two when there's no single middle one. Every pair of tallied trips in which one adds that leg to the other counts once, and nothing else counts. The numbers of differences, and of pairs left out, are right too.
- A leg has a time if there's such a pair in which the longer trip was slower, and never otherwise.
- Uphill and downhill are learned separately. Each direction has only its own pairs, so one that nobody has walked has no time.

**Routes,** which the page finds from that map:
- The quickest known route is a chain of usable legs that each have a time in that direction, and no other such chain is quicker. If there is such a chain, one is found. A leg is usable unless it's closed, or is stairs under No stairs.
- Otherwise a way along usable legs is offered, with no total, if there's any. A place "can't be reached without stairs" just when there's a way with them and none without.
- A route's list of legs leaves none out. Each has the time and the slope of the direction that's walked, and the times add up to the total, if there is one.

**Rounds,** for the stops that are left, from the latest that's done:
- A plan makes each of them exactly once, keeps every "after", and then goes to the finish. Its parts join up, and take only usable legs.
- A part has minutes only if each of its legs has a time, and they're the sum of those. The plan has a total just when every part has minutes, and it's their sum.
- If any such round has only timed, usable legs, the plan has a total, and no such round is quicker, by any order or any way.
- Each stop or finish that has been removed or can't be reached is flagged with the right reason, nothing else is, and there's a plan only if none is.
- Whichever code changes a round, no stop is repeated, or is the start or the chosen finish. None is ticked off twice or before the one that it comes after, and the finish is last.
- Any landmark that isn't already in the round can be added as a stop, until there are ten or the finish is ticked off. A stop that isn't waiting on another can be ticked off.
- A part's end has an arrival just when Leave at is set and every leg up to there has a time. It's exactly Leave at, plus that walking, plus the door minutes for each stop that the plan makes before it, rounded up to the minute on the 24-hour clock.
- Leave at and the door minutes make no difference to the plan, and setting one changes nothing else in the round.
- Ticking off a stop sets Leave at to the time of the tick, but an empty Leave at stays empty. If nothing but Leave at has changed since, Undo brings back the round as it was before that tick.

These parts of a round are only tested:
- That it keeps the start, the finish, each "after" and No stairs as the courier chose them, and that the plan is asked for from the right place and to the right finish.
- Dropping a stop, ticking off the finish, and any other Undo.
- That a circle of "afters" is refused, and that planning never panics, which depends on that.
- Which order is chosen in a tie, or when every order has an untimed leg, and the count of those legs. That each part goes the very way that Routes gives.
- Reading the phone's clock, Leave at and the door minutes, and showing each arrival at the right stop.

For times, routes and rounds alike, the proofs cover the answers and not the screens. Sending the map to the page, and writing and drawing the answers, are only tested.

**Labels** on the map are given spaces that never overlap each other or a space that's kept for a dot, and never cross the edge. The proof would allow leaving every label out, so it's only tested that one is shown when there's room. Keeping a space for each dot, measuring the labels, choosing their order and places, and drawing them there are only tested too.

**Privacy:**
- No call to the server can open someone else's saved trip, or look one up by its landmarks or minutes. Only the code for reports and corrections can make a trip's record, so no other can test a guess against one.
- Who made other people's trips, and when, makes no difference to the map, to a courier's trips and recent routes, or to the reply to a report, a correction or a deletion, even if it's a refusal. Nor do those three changes leave who or when anywhere in the app's tables but in the trip itself.

That second rule covers just those six calls, which src/privacy.stet names, and says nothing of how long a reply takes. Neither stops the server's code from reading the tallies, which have every trip's landmarks and minutes, or the keys that trips are saved under, which say who reported each and when. That no call sends those is only tested.

## What's checked as it runs
That a landmark isn't given a name that reads like another's is checked on every save, and isn't proved. The proved rules about trips and the map are checked on every save too. A round's limit of ten stops is checked whenever they change, and its proved rules and its settings' ranges whenever it's read from the browser's storage.

## What's only tested
`stet test --thorough --scripts` runs the tests.
- The whole server is compared with a plain list of trips, through reports, corrections, deletions and crashes. The built server's times are compared with Python's medians for 10,000 trips on 100 landmarks.
- A removal's confirmation and reply are the same whatever trips the person had, and no reply afterward tells what they were. Their account never works again.
- Replies give away only the differences of other people's trips, until the caller has one that pairs with them.
- No reply of any kind tells a courier, a dispatcher or an admin who reported, corrected or deleted someone else's trip, or tells them afterward when that was.
- Nobody joins without an invitation, a visitor sees nothing, and only the right roles invite and disable people or give roles.
- Plans are compared with trying every order, on small random maps, and the built page's total and clock times with Python's, on 100 landmarks.
- A round and its settings last through reloads and a sign-out, are shown to nobody else, and change no trip or time. Reporting a part ticks off only its end.
- Arrivals follow the plan and not the passing time, and a round from before there were clock times keeps its stops and ticks.
- The next person on a phone finds nothing of the last one's trips or searches, on a screen or in the history.
- Round comes back from each screen, with no signal, with no answers and with a save waiting. In the built page, that's timed against 2 seconds.
- Taps in huddles of dots take the right landmark at each zoom, and a name that's typed in full is the one that's chosen. Touch is Chromium's emulation, and not a real phone's.
- Arrows point forward where Chromium draws them, between names that mix scripts, numbers and direction controls.
- Everything that the page shows, including that the way that's offered when no route is known has the fewest untimed legs, and the suggested trips. No test looks for a screen that ranks people, but the page is never sent whose trip is whose.
- Screens that are out of date, people acting at once, lost replies, crashes and restarts.

## What can be learned of other people's trips
The app never shows someone else's trip. But anyone who is signed in and tries can work out which trips have been made, and sometimes whose they are. The owner accepts that, and Report and My trips explain it.
- **Their landmarks and their exact minutes, however many trips there are.** A courier reports a trip that's one leg shorter or longer than the route that they wonder about, and corrects it a minute at a time. The leg's count of differences then changes by the number of trips that took each number of minutes. src/privacy.tests gets all of 50 trips' minutes in this way. What a trip "helps to time" also shows which trips have been made with a leg more or less.
- **When, if they're watching.** The map follows each report, correction and deletion at once, so someone who keeps looking sees when each one happens. Someone who looks only afterward can't tell when, or that a trip was ever corrected or deleted.
- **Who, by ruling the others out.** That may be easy in a small team, or for someone who knows who has just come back, or who works which streets. An admin can be sure, by disabling everyone else for a while, and a dispatcher can do that to the other couriers. Those who are disabled would notice.
- **What a removed person reported,** from how the times and the counts of differences change. With thousands of trips, someone who watches may also tell roughly how many there were, and which were older.

Whoever can read the server's disk can read every trip, and its log says who reported, corrected or deleted one, and when. Any admin can demote or disable any other.

## How much it holds
The times are worked out afresh from every tally, each time that the map is read. With 100 landmarks, that took 0.06 s for 100,000 trips of 2 to 8 landmarks, and 0.4 s for 1.4 million. With 150,000 different trips of 60 landmarks, it needs more than the 256 MiB that a request may use, and then the map is refused to everyone. Nothing stops one courier from reporting that many, but People still works, and removing them brought the map back in about 3 s. If the trips fill the server's memory, nobody can sign in until it's given more. The owner accepts that.

In Chromium, on the machine that it was built on, ten stops on 100 landmarks took 0.05 s to plan and draw with 300 paths, and 0.15 s with all 4,950 that could join them. Changing Leave at or the door minutes takes about as long. It wasn't timed on a phone.

## Where things are
| | |
|-|-|
| src/state.stet, src/access.stet | What's saved, its rules, and who may see it |
| src/people.stet, src/leavers.stet | Accounts, and deleting a removed person's trips |
| share/placing.stet, site/src/map_labels.stet | Finding room for the map's names and times |
| src/learning.stet, src/evidence.stet | Subtracting trips, and taking the median |
| src/differences.stet, src/privacy.stet | What a time has to be, and what stays hidden. Only proofs use these |
| share/directions.stet, share/quickest.stet | Finding a route, which the page does from the times that the server sends |
| share/round, ordering and planning.stet | A round and its ticks, the best order for its stops, and its plan |
| share/arrivals.stet, site/src/round_clock.stet | A round's clock times, and the fields for their two settings |
| site/src/kept_round, kept_trip and last_map.stet | Keeping the round, a half-entered trip and the map in the browser |
| site/src/map_aim.stet, share/reading.stet | Which landmark a press or a typed name means |
| share/arrows.stet | Writing a leg or a trip with arrows |
| src/map, landmarks, paths and trips.stet | What the page calls |
| site/src/ | The page, with a file for each screen |

The page uses Stet's look, data tables, zoomable, combobox, menus, dialogs and toasts. It leaves out extra/sortable for a trip's landmarks, since almost any other order would leave the paths, and extra/zoomable in the map editor, where a drag moves a landmark. A path's times link to its own screen in place of a tooltip, which a phone couldn't show. People is the starter's list, and not a data table, since its rows are mostly buttons. A round's stops aren't a MultiSelect, since each needs a row with room for what it comes after, or sortable, since the app chooses their order.

## Putting it online
Stet's pages are experimental, and `stet doc KNOWN.pages` lists their known bugs.

For a hosting service, run `stet release --verify --target x86_64-linux-gnu` and then `stet deploy docker`, which adds a Dockerfile and out/backup. Ship everything in out/, and give it these settings. `stet doc DEPLOY BACKUPS` has the rest.
- HOST=0.0.0.0 serves other machines, and PORT is 8080 by default. HOSTS lists the names that people call it by, separated by commas, such as notes.example.com or a router's nas.lan or nas.fritz.box. The server refuses any other, apart from an address or a local name such as localhost.
- STET_BEHIND_PROXY=https says that a proxy in front of it handles TLS. With no proxy, as on a local network, set it to `none`. Passwords and cookies then travel unencrypted.
- DATA is the folder that it saves in, which has to be on a disk that lasts. After the first start, set DATA_THERE=1, so that it won't start empty if that disk is missing. Back it up with `out/backup --from FOLDER --to NEW_FOLDER`, and never with cp.
- ADMIN_EMAIL and ADMIN_PASSWORD add an admin. Use an address that's yours, since its mail can reset the password. If no admin can sign in, a new address adds another.
- SMTP is the mail relay's HOST:PORT, and SMTP_LOGIN is user:password@HOST if it needs a login. MAIL_FROM is the sender's address, and SITE_URL is where a mail's links lead.

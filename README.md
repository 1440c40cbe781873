# Minutes Up the Hill

A web app for a delivery cooperative in a hillside neighborhood. A dispatcher draws the landmarks, and the alleys and stairs between them. Couriers report the landmarks that they passed and the whole trip's minutes. If Depot → Bakery took 4 minutes and Depot → Bakery → Chapel took 11, that's evidence that Bakery → Chapel takes 7. The app draws the network with the times that it has learned, and finds the quickest known route.

    ADMIN_EMAIL=you@example.com ADMIN_PASSWORD=a-long-password stet run --watch

Open http://127.0.0.1:8081 and sign in with those. Draw the map, or press "Try a sample". People join only by invitation, from the People screen, and `stet run` prints the mail that it would send them. It needs Node 22.15 or later.

[NOTES.md](NOTES.md) has the rules, who may do what, and the open questions.

## What's proved
`stet prove --thorough` proves these for every input.
- **No leg gets a time without evidence:** a trip that adds that leg, in that direction, to another trip and took longer. That every such pair is found, and counted once, is only tested.
- **A time is a median.** It's at least a minute, at most half of the leg's positive differences are below it, and at most half are above. That it's halfway between the middle two, when there's no single middle one, is only tested.
- **The quickest known route is the quickest.** It's a chain of open legs that each have a time in that direction, its total is their sum, and no other such chain is quicker. If there is such a chain, one is found.
- **No query can look inside someone else's trip.** The one function that opens a trip for a query opens only the caller's.
- **No change can break these:** only its courier saves or deletes a trip, a new trip follows the paths on the map, only a dispatcher or an admin changes the map, and a path joins two different landmarks that are on it, with no second path between them.

Times are learned from tallies of trips, which have no names or dates. That each trip is tallied exactly once is checked on every save, and isn't proved. The same goes for no two landmarks having the same name.

## What's only tested
`stet test --thorough --scripts` runs the tests.
- Learning is compared with a model that subtracts every two trips, and the built server's times with Python's medians for 10,000 trips on 100 landmarks.
- No reply tells a courier, a dispatcher or an admin who made someone else's trip.
- Everything that the page shows, including that each learned time reaches the right leg of the map, the way that's offered when no route is known, the suggested trips, and what a trip "helps to time".
- Screens that are out of date, people acting at once, lost replies, crashes and restarts.

The times come from trips, so they do say something about them. While a leg has few differences, a courier who made one trip of a pair can work out the other's minutes, and in a small team may guess whose it was. Whoever can read the server's disk can read every trip. Any admin can demote or disable any other.

## Where things are
| | |
|-|-|
| src/state.stet, src/access.stet | What's saved, its rules, and who may see it |
| src/learning.stet, src/evidence.stet | Subtracting trips, and taking the median |
| share/directions.stet, share/quickest.stet | Finding a route, which the page does from the times that the server sends |
| src/map, landmarks, paths and trips.stet | What the page calls |
| site/src/ | The page, with a file for each screen |

The page uses Stet's look, data tables, zoomable, combobox, menus, dialogs and toasts. It leaves out extra/sortable for a trip's landmarks, since almost any other order would leave the paths, and extra/zoomable in the map editor, where a drag moves a landmark. A path's times link to its own screen in place of a tooltip, which a phone couldn't show. People is the starter's list, and not a data table, since its rows are mostly buttons.

## Putting it online
Stet's pages are experimental, and `stet doc KNOWN.pages` lists their known bugs.

For a hosting service, run `stet release --verify --target x86_64-linux-gnu` and then `stet deploy docker`, which adds a Dockerfile and out/backup. Ship everything in out/, and give it these settings. `stet doc DEPLOY BACKUPS` has the rest.
- HOST=0.0.0.0 serves other machines, and PORT is 8080 by default. HOSTS lists the names that people call it by, separated by commas, such as notes.example.com or a router's nas.lan or nas.fritz.box. The server refuses any other, apart from an address or a local name such as localhost.
- STET_BEHIND_PROXY=https says that a proxy in front of it handles TLS. With no proxy, as on a local network, set it to `none`. Passwords and cookies then travel unencrypted.
- DATA is the folder that it saves in, which has to be on a disk that lasts. After the first start, set DATA_THERE=1, so that it won't start empty if that disk is missing. Back it up with `out/backup --from FOLDER --to NEW_FOLDER`, and never with cp.
- ADMIN_EMAIL and ADMIN_PASSWORD add an admin. Use an address that's yours, since its mail can reset the password. If no admin can sign in, a new address adds another.
- SMTP is the mail relay's HOST:PORT, and SMTP_LOGIN is user:password@HOST if it needs a login. MAIL_FROM is the sender's address, and SITE_URL is where a mail's links lead.

# Notes

A *path* is an alley or a stairway between two landmarks, and a *leg* is a path walked in one direction. A *trip* is what a courier reports, and its *trail* is the landmarks that it passed. A *route* is a way that the app finds. A *round* has a start, *stops* and perhaps a finish, and a *part* of it goes from one of those to the next.

## Rules that must always hold
### Who may do what
- A visitor sees only the sign-in form. Nobody joins without an invitation.
- A courier sees the map and its times, finds routes, plans a round, and reports, corrects and deletes their own trips.
- A dispatcher can do all that, and also changes the map, and invites and disables couriers.
- An admin can do all that, and also gives roles, and removes a person for good.
- Only someone who is disabled at that moment can be removed. Their account can never be enabled or signed in to again.

### Privacy
- Nobody, not even a dispatcher or an admin, is shown another person's trips or round. No reply says who made someone else's trip, or when it was reported, corrected or deleted, though the times change as it happens.
- The next person on a phone finds nothing of the last one's trips, saved or not, their search of My trips or their round. So no address or title has any of those. A lookup on Routes isn't a trip, and is in its address.
- No screen promises more privacy than there is. Report and My trips say that trips may be worked out from the times, and lead to an explanation, which can be read without losing a half-entered trip.
- No screen ranks people by speed, or shows a name beside a time.

### Trips
- Only its courier reports, corrects or deletes a trip, except that all of a person's trips go when they're removed for good. Changing the map, planning and ticking change no trip.
- Removing someone changes nobody else's trips, and shows nobody theirs, or how many they had.
- A removal works however many trips there are, even while the map won't load. After a crash, either nothing was removed, or it finishes by itself.
- When a trip is reported, a path on the map joins each of its landmarks to the next.

### Times
- Each saved trip counts toward the times exactly once, and a deleted one doesn't count at all.
- Two trips are evidence for a leg only if one is the other with that leg added, at its start or its end. So a trip up says nothing about the way down, and a trip of one leg doesn't time that leg.
- A leg's time is always the exact median of its positive differences. One is enough, and a leg with none is never given a time.

### Routes
- A route or a round takes only *usable* legs, which are those whose path is neither closed, nor stairs under No stairs. It has a total only if each of its legs has a time, and that total is their sum.
- No route on timed, usable legs is quicker than the quickest known route.
- If only No stairs keeps a landmark out of reach, the screen says so.

### Rounds
- A round has up to 10 stops, and no plan until it has one. None is repeated, or is the start or the chosen finish.
- A stop may come after one other, but never in a circle, and can't be ticked off before that one. Dropping a stop frees those that waited on it.
- A plan makes every remaining stop exactly once and keeps every "after", and no such round on timed, usable legs is quicker. Passing through a landmark isn't stopping there.
- Each part goes the way that Routes gives, and what's left follows closures and new times at once.
- If every order has an untimed leg, the plan has the fewest, counted each time they're walked, and then the fewest minutes on the rest.
- Of equal orders, the plan is the one whose first stop was entered earliest, then its second, and so on.
- If a remaining stop or the finish can't be reached, or has been removed, each such one is flagged and there's no plan.
- Only one part at a time is offered as a trip, with no minutes filled in. Its end is ticked off only once the trip is known to be saved, and only if it ends there.
- Once Round has been open in a tab, the Round link and "Back to the round" bring it back within 2 seconds, with no signal or while a save is waiting. It's planned on the map as that tab last saw it, on any screen.
- A round, its ticks and its settings last until the courier starts a new one. The server is never sent them.

### Clock times on a round
- An arrival that's shown is exactly Leave at, plus the walking up to that place, plus the door minutes of each remaining stop before it. Only that sum is rounded up to the minute, and it's shown on the 24-hour clock.
- No arrival is shown while Leave at is empty or there's no plan, or if a leg on the way there has no time. Earlier places keep theirs.
- Arrivals follow each change to the plan at once, and never move just because time passes.
- Minutes at each door is a whole number from 0 to 30. Anything else is refused with the reason, and the last good value stays.
- Ticking off a stop, by Done or by saving its part, sets Leave at to the phone's local time without its seconds, unless it's empty. Undo brings back what it was just before that tick, and leaves the door minutes alone. Ticking off the finish changes neither.
- Neither setting changes the order, a part's minutes, the total, any trip or any learned time. The screen says that the doors count in the clock times, and not in the total.

### The map
- A path joins two different landmarks that are on the map, and no two paths join the same pair, since a report couldn't tell them apart.
- No landmark is given a name that reads the same as another's on the map. Capitals, extra spaces and invisible characters make no difference, but look-alike letters do.
- In every landmark field, a name that reads the same as what's typed comes first, and Enter chooses it. The other matches follow in alphabetical order.
- On every map, at any zoom, a tap or a drag takes the landmark whose name it's on, or else the one whose dot has the nearest middle, of those within 18 pixels. The order that they were added in makes no difference.
- No name, time or stop's number covers another or is under a landmark's dot, and no name is cut off while the whole map is in view. Those that don't fit are left out, and the chosen route's or trip's take priority, its two ends first. A round's numbers come before any name.
- An arrow between two landmarks points from the earlier to the later as it's drawn, in any script or mix of scripts. Legs and trips run from left to right.
- Every landmark and path is drawn, and a closed path looks closed, even without its label.

## Other rules that people will notice
### Trips and times
- Every two trips that differ by a leg give one difference, whether one courier made them or two. Three trips with a leg and two without it give six.
- With an even number of differences, the median is halfway between the middle two, so a time can end in .5.
- A trip may pass a landmark twice, and never expires.
- A trip's landmarks can't be changed on the Report screen while it's being saved.
- A tab keeps one half-entered trip and one search of My trips, through a reload or Back, until the courier signs out or someone else signs in. The bar's links to those screens start afresh, unless the trip is being saved.
- A half-entered part is separate from that trip. It's kept with its round, and so outlasts a sign-out.
- In either form, minutes that may have been saved don't come back.
- A search of one's trips may have up to 200 characters.
- The recent routes and the suggested trips on the Report screen come only from the courier's own trips.

### Routes and rounds
- If every way has a leg with no time, Routes shows the one with the fewest such legs.
- No stairs starts off, on Routes and in each new round, and the two settings are separate.
- Stops that are done count toward the ten, and can't be entered again. To drop one, or change what it comes after, undo its tick first.
- Stops are numbered in the order that they're made, so the plan's numbers go on from those that are done.
- The start and the finish can be changed on the way, but not to a stop. Once the finish is ticked off, only Undo or a new round changes anything.
- Stops can be ticked off while there's no plan. One that's done doesn't block the plan if it's removed or cut off, unless it's the latest, which the plan starts from.
- A new round has an empty Leave at and 0 minutes at each door, and so does one from before there were clock times. Undoing one of that round's old ticks empties Leave at.
- Leave at is the device's own time field, so it has AM and PM if the device does. Door minutes take effect on Enter or on leaving the field, and a blank is refused.
- Clock times have no date, and take no account of the clocks going forward or back.
- Tapping a landmark on the Round screen's map makes it the start, or else adds it as a stop.
- "Report this part" opens its form with no signal, but is off while a save is waiting. A save that's answered after a new round has been started ticks nothing.
- Starting a new round asks first, unless the old one is over or has no stops.
- On a phone, a route's map comes between its total and its list of legs, and messages stand above the bar of links.

### The map
- Higher on the map means higher up the hill. A path whose ends are at the same height is level, and still has a time for each direction. Moving a landmark changes no time.
- A closed path keeps its times, and a trip along it can still be reported.
- A removed path has its old times again if it's put back. A landmark can only be removed once it has no paths, and one that's added again starts with no times.
- "New path to" suggests neither the landmark itself nor those that it's joined to. One that's named in full is still chosen, and its path is refused with the reason.
- A landmark can't be put at exactly the same spot as another.
- Each label in turn takes the first of its places that's free. A name tries below its dot, above it and to each side, and a path's times try five places along it. An end's name or a stop's number may also stand up to 200 pixels off, with a line to its dot.
- Labels take their turns in this order: a round's numbers; the ends of the route, the trip or the next part, or the landmark that's picked; the other stops' names; the route's other names; its times, or those of the picked landmark's paths; "Closed"; other names; and other times.
- Zooming in, up to 8 times, spreads the landmarks and keeps the labels' size.
- The sample is offered to a dispatcher while the map is empty. It's saved like a real map, and its trips are that dispatcher's own.

### Removing a person
- Before a removal, the admin is told that it can't be undone, that all the person's trips go, and that the change in the times may show what they reported.
- The account ends at once, and the times follow as the trips are deleted in the background. The landmarks and paths that the person drew stay.
- Their address can be invited afresh, which makes a new account with no trips.

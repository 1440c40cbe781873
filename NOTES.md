# Notes

A *path* is an alley or a stairway between two landmarks. A *leg* is a path walked in one direction, so each path has two.

## Open questions
- **Is it acceptable that other people's trips can be worked out?** Please answer this before a release. The brief says that couriers see only their own trips, and the app shows nobody else's. But by correcting a trip of their own again and again, anyone can work out the landmarks and exact minutes of everyone's, and someone who watches the map sees when each is reported. A dispatcher who disables the other couriers for a while can also tell whose they are, and so compare their speeds. README.md says how, though the screens tell couriers that only they can see their trips. Hiding the counts of differences wouldn't stop it, since a median moves too. Updating the times once a day would slow it and blur the when, but a courier would no longer see their trip count at once. For now the times are exact and immediate.
- **Should anyone be able to discount a courier's trips, or should there be a limit on them?** For now only its courier can delete a trip, even once they've been disabled, and they may report any number. A trip is in a difference with every trip that it pairs with, so two mistyped ones can outweigh twenty fair ones for good. A courier with a script can also stop the map from loading, for everyone (README.md, "How much it holds"). Letting an admin discount all of one courier's trips would mend both, but the change in the times would show which were theirs. A daily limit would only put off the second.
- **Should a trip of a single leg time that leg by itself?** For now it doesn't. The brief calls only differences evidence, a whole trip includes picking up and handing over, which subtraction cancels, and the map would otherwise show one courier's trip as it was reported. Such a trip still pairs with trips of two legs.
- **May a dispatcher see couriers' trips?** The brief only says that couriers see their own. For now nobody sees anyone else's, so only its courier can correct a mistyped trip.
- **Should a time wait for several differences?** For now one is enough, as the brief says. Waiting wouldn't keep other people's minutes secret.
- **Should old trips stop counting?** For now they count for good.

## Rules that must always hold
### Who may do what
- A visitor sees only the sign-in form. Nobody joins without an invitation.
- A courier sees the map and its times, finds routes, and reports, corrects and deletes their own trips.
- A dispatcher can do all that, and also changes the map, and invites and disables couriers.
- An admin can do all that, and also gives roles.

### Trips
- Nobody is shown another person's trips, and no reply says who made a trip. That goes for dispatchers and admins too.
- No reply says when someone else's trip was reported, corrected or deleted, though the times change as it happens.
- No screen ranks people by speed, or shows a name beside a time.
- Nobody reports, corrects or deletes a trip for someone else.
- When a trip is reported, a path on the map joins each of its landmarks to the next.
- Each saved trip counts toward the times exactly once, and a deleted one doesn't count at all.

### Times
- Two trips are evidence for a leg only if one is the other with that leg added, at its start or its end.
- Uphill and downhill are learned separately. A trip up says nothing about the way down.
- A leg's time is the median of its positive differences.
- A leg without a positive difference is never given a time.

### Routes
- The quickest known route uses only legs that have a time, and no closed path.
- Its time is the sum of its legs' times, and no other such route is quicker.

### The map
- Only a dispatcher or an admin changes the map.
- A path joins two different landmarks that are on the map, and no two paths join the same pair, since a report couldn't tell them apart.
- No landmark is given a name that reads the same as another's on the map. Capitals, extra spaces and invisible characters make no difference.
- Changing the map never changes or deletes anyone's trip.

## Other rules that people will notice
- A trip passes 2 to 60 landmarks, may pass one twice, and takes 1 to 600 whole minutes.
- Every two trips that differ by a leg give one difference, whether one courier made them or two. Three trips with a leg and two without it give six.
- With an even number of differences, the median is halfway between the middle two, so a time can end in .5.
- A courier can correct a trip's minutes. To change its landmarks, they delete it and report it again.
- A trip's landmarks can't be changed on the Report screen while it's being saved.
- A search of one's trips may have up to 200 characters.
- The trips of someone who has been disabled still count.
- Higher on the map means higher up the hill. A path whose ends are at the same height is level, and still has a time for each direction. Moving a landmark changes no time.
- If every way has a leg with no time, the one with the fewest such legs is shown, with no total.
- A closed path keeps its times, and a trip along it can still be reported.
- A removed path has its old times again if it's put back. A landmark can only be removed once it has no paths, and one that's added again starts with no times.
- A landmark can't be put at exactly the same spot as another.
- The recent routes and the suggested trips on the Report screen come only from the courier's own trips.
- The sample is offered to a dispatcher while the map is empty. It's saved like a real map, and its trips are that dispatcher's own.

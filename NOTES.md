# Notes

A *path* is an alley or a stairway between two landmarks. A *leg* is a path walked in one direction, so each path has two.

## Open questions
- **Should a trip of a single leg time that leg by itself?** For now it doesn't. The brief calls only differences evidence, a whole trip includes picking up and handing over, which subtraction cancels, and the map would otherwise show one courier's trip as it was reported. Such a trip still pairs with trips of two legs.
- **May a dispatcher see couriers' trips?** The brief only says that couriers see their own. For now nobody sees anyone else's, so only its courier can correct a mistyped trip.
- **Should a time wait for several differences?** For now one is enough, as the brief says. So a courier who made one trip of a pair can work out the other's minutes, though the app never says whose it was.
- **Should old trips stop counting?** For now they count for good.

## Rules that must always hold
### Who may do what
- A visitor sees only the sign-in form. Nobody joins without an invitation.
- A courier sees the map and its times, finds routes, and reports, corrects and deletes their own trips.
- A dispatcher can do all that, and also changes the map, and invites and disables couriers.
- An admin can do all that, and also gives roles.

### Trips
- Nobody sees another person's trips, or can tell who made a trip. That goes for dispatchers and admins too.
- No screen ranks people by speed, or shows a name beside a time.
- Nobody reports, corrects or deletes a trip for someone else.
- When a trip is reported, a path on the map joins each of its landmarks to the next.
- Each saved trip counts toward the times exactly once, and a deleted one doesn't count at all.

### Times
- Two trips are evidence for a leg only if one is the other with that leg added, at its start or its end.
- Uphill and downhill are learned separately. A trip up says nothing about the way down.
- A leg's time is the median of its positive differences.
- A leg without a positive difference is never given a time.

### Routes
- The quickest known route uses only legs that have a time, and no closed path.
- Its time is the sum of its legs' times, and no other such route is quicker.

### The map
- Only a dispatcher or an admin changes the map.
- A path joins two different landmarks that are on the map, and no two paths join the same pair, since a report couldn't tell them apart.
- No two landmarks on the map have the same name.
- Changing the map never changes or deletes anyone's trip.

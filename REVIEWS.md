# Reviews

## 2027-01-09, after clock times on a round (aeaab33)
One bug, which needs names in a right-to-left script. I saw no wrong number, lost trip or leak.

### Bug: between Arabic names, the arrows point the wrong way
- **Input.** Add المخزن (Depot), المخبز (Bakery) and الكنيسة (Chapel), each higher than the last, and join them in that order. Report Depot → Bakery in 4, Depot → Bakery → Chapel in 11, Bakery → Depot in 2, and Chapel → Bakery → Depot in 5. In a real browser, open Routes from Bakery to Chapel, and then Times and My trips.
- **Right answer.** The arrow points from Bakery to Chapel beside the 7 minutes, and from Chapel to Bakery beside the 3. The names are allowed, and SPEC.md has uphill and downhill learned separately, so a leg's direction says which time is which.
- **What it did.** On the screen, every arrow points from the end back to the start. The route's leg is drawn as Chapel → Bakery, 7 min. Times has Chapel → Bakery as "7 min, Uphill", and Bakery → Chapel as "3 min, Downhill". My trips shows the 11-minute trip as Chapel → Bakery → Depot. The saved trips and the map are right, and so is the page's text, so it only shows in a picture or in where the letters are drawn.

### For the owner to decide
I saw each of these. Rounds are on the sample map.
- **A reload during a save can count a part twice.** Save a part, and reload before the reply comes. The trip is saved, but the stop isn't ticked off, and the same part is offered again, with a notice that it "may not have been saved". Saving it again 20 seconds later made a second trip. Within about 9 seconds of the reload, the first press is stopped instead, even if it's for a different part.
- **With no signal, "Report this part" takes the round off the screen.** It gives "The server can't be reached", and the Round link doesn't bring the round back. The browser's Back does. And while a save got no reply, "Back to the round" took about 45 seconds.
- **A landmark's whole name and Enter can choose another landmark.** With an Old School on the map, typing "School" highlights that first, and Enter makes it the stop.
- **A slow double tap on Done can tick off two stops.** At 390 pixels, taps about half a second apart did, and taps a quarter of a second apart didn't. Undo mends it.
- **One untimed leg takes away every later clock time,** which is NOTES.md's open question. With No stairs, a round of Bakery, Football Pitch and Water Tank has none for Water Tank or Depot.
- **Undo drops a Leave at that was entered after the tick,** as the ticket asks. Press Done with it empty, enter 14:00, and Undo: there are no clock times.
- **One slip sets the time of a leg with little evidence.** Reporting Bakery → Depot → Fish Market → Clinic as 150 in place of 15 takes Fish Market → Clinic from 8 minutes to 75.5 for everyone, with no question asked.

### What I tried
All of it was on the built server and in Chromium, at 1280 and 390 pixels wide. None was on a real phone.
- **Plans.** 177 states of 48 random rounds, with afters, closures, No stairs, untimed legs, ticks out of order and midnight. The order, total, flags and arrivals all matched a model that tries every order.
- **Clock times.** Typing, erasing and half erasing Leave at, odd door minutes, Undo, and changing the zone or the clock while the page is open.
- **Walking.** Double taps, slow and lost replies, no signal, a server restart, and signing out in another tab.
- **The server.** A visitor, a courier and a dispatcher overreaching, a repeated report, the limits on trips and searches, and look-alike names. A courier was removed during eight streams of their own reports, and the server was then killed.
- **The screens.** Forty landmarks with the longest names, emoji and markup, where no labels overlapped. Addresses with missing landmarks and pages.
- **The proofs.** In a scratch copy, `stet prove --thorough` still passed with labels refused where there was room, with the dots ignored, and with a chosen "after" and finish thrown away. README.md now says that those are only tested.

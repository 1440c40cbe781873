# Reviews

## 2027-01-09, after clock times on a round (aeaab33)
One bug, which needs names in a right-to-left script. I saw no wrong number, lost trip or leak.

### Bug: between Arabic names, the arrows point the wrong way
- **Input.** Add المخزن (Depot), المخبز (Bakery) and الكنيسة (Chapel), each higher than the last, and join them in that order. Report Depot → Bakery in 4, Depot → Bakery → Chapel in 11, Bakery → Depot in 2, and Chapel → Bakery → Depot in 5. In a real browser, open Routes from Bakery to Chapel, and then Times and My trips.
- **Right answer.** The arrow points from Bakery to Chapel beside the 7 minutes, and from Chapel to Bakery beside the 3. The names are allowed, and SPEC.md has uphill and downhill learned separately, so a leg's direction says which time is which.
- **What it did.** On the screen, every arrow points from the end back to the start. The route's leg is drawn as Chapel → Bakery, 7 min. Times has Chapel → Bakery as "7 min, Uphill", and Bakery → Chapel as "3 min, Downhill". My trips shows the 11-minute trip as Chapel → Bakery → Depot. The saved trips and the map are right, and so is the page's text, so it only shows in a picture or in where the letters are drawn.

### For the owner to decide
I saw each of these. Rounds are on the sample map.
- **A reload during a save can count a part twice.** Save a part, and reload before the reply comes. The trip is saved, but the stop isn't ticked off, and the same part is offered again, with a notice that it "may not have been saved". Saving it again 20 seconds later made a second trip. Within about 9 seconds of the reload, the first press is stopped instead, even if it's for a different part.
- **With no signal, "Report this part" takes the round off the screen.** It gives "The server can't be reached", and the Round link doesn't bring the round back. The browser's Back does. And while a save got no reply, "Back to the round" took about 45 seconds.
- **A landmark's whole name and Enter can choose another landmark.** With an Old School on the map, typing "School" highlights that first, and Enter makes it the stop.
- **A slow double tap on Done can tick off two stops.** At 390 pixels, taps about half a second apart did, and taps a quarter of a second apart didn't. Undo mends it.
- **One untimed leg takes away every later clock time,** which is NOTES.md's open question. With No stairs, a round of Bakery, Football Pitch and Water Tank has none for Water Tank or Depot.
- **Undo drops a Leave at that was entered after the tick,** as the ticket asks. Press Done with it empty, enter 14:00, and Undo: there are no clock times.
- **One slip sets the time of a leg with little evidence.** Reporting Bakery → Depot → Fish Market → Clinic as 150 in place of 15 takes Fish Market → Clinic from 8 minutes to 75.5 for everyone, with no question asked.

### What I tried
All of it was on the built server and in Chromium, at 1280 and 390 pixels wide. None was on a real phone.
- **Plans.** 177 states of 48 random rounds, with afters, closures, No stairs, untimed legs, ticks out of order and midnight. The order, total, flags and arrivals all matched a model that tries every order.
- **Clock times.** Typing, erasing and half erasing Leave at, odd door minutes, Undo, and changing the zone or the clock while the page is open.
- **Walking.** Double taps, slow and lost replies, no signal, a server restart, and signing out in another tab.
- **The server.** A visitor, a courier and a dispatcher overreaching, a repeated report, the limits on trips and searches, and look-alike names. A courier was removed during eight streams of their own reports, and the server was then killed.
- **The screens.** Forty landmarks with the longest names, emoji and markup, where no labels overlapped. Addresses with missing landmarks and pages.
- **The proofs.** In a scratch copy, `stet prove --thorough` still passed with labels refused where there was room, with the dots ignored, and with a chosen "after" and finish thrown away. README.md now says that those are only tested.

## 2027-01-09, a second look at the same code (cf1a8b2)
This looked where the review above didn't. It found one more bug, which needs two landmarks that are close together on the screen. I saw no wrong time or lost trip. The code hasn't changed, so the bug above still stands.

### Bug: a tap on a landmark's dot picks its neighbor
- **Input.** On the sample map, add Pharmacy at 36 from the left and 26 from the foot, just right of Bakery, and join it to Depot. On a touch screen 390 by 800 pixels, open Report. Tap Depot, tap the very middle of Bakery's dot, enter 6 minutes and save.
- **Right answer.** The trip is Depot → Bakery. Report says to "tap the landmarks that you passed on the map". README.md allows dots to overlap, but these two don't, and all of Bakery's can be seen, with its name beside it.
- **What it did.** It marked Pharmacy, and saved Depot → Pharmacy in 6 minutes. The same tap makes Pharmacy the start of a route or a stop of a round. In the editor, dragging Bakery's dot moved Pharmacy, for everyone. It's the landmark that was added later that wins. With Pharmacy at 37 or 38, a tap in the middle is right, but one on the near side of Bakery's dot isn't. Tapping the name, or zooming in first, picks the right one. On a map of 40 landmarks, 27 of them placed at random, the middle of five dots belonged to a neighbor at that width.

### For the owner to decide
I saw each of these, on the sample map.
- **The next person on a phone can see the landmarks of someone's trip.** Ann presses "Report it again" on a trip, opens Times and signs out. Bo signs in and presses Back, and Report lists that trip's landmarks, without its minutes. A trip that she entered and didn't save shows too. A round's parts are kept out of the history for this reason, and these aren't.
- **Finish can say one thing while the plan does another.** Choose "At another landmark", and then none, or one that's refused because it's a stop. The field goes on saying that, while the plan and its total still go back to the start.
- **"Start over" keeps the minutes.** Enter a trip and 44, press it, and tap another trip: 44 is filled in, ready to save.
- **A reload while the sample is loading leaves part of it.** After the browser's warning, I was left with 11 landmarks and no paths, and the sample isn't offered again.
- **An invitation that the mail relay refuses looks like one that was sent.** The call succeeds, and only the server's log says that it gave up.
- **On a phone, a message covers the whole bar of links for 5 seconds.** A tap on Times then only clears the message. Adding three stops on the map stacks three messages, which hide Depot too.
- **Typing again in a landmark field adds to the name that was just chosen.** Choose Laundry by Enter, click the field and type "Sch": it has "LaundrySch", and no matches. Leaving the field first avoids that.

### What I tried
All of it was on the built server and in Chromium, with mouse, keys and emulated touch. None was on a real phone. I didn't check the proofs, or try a backup.
- **Accounts.** Inviting again at another rank, withdrawing, old and disabled links, odd addresses, and a session that ends during a report. The first admin didn't come back when I demoted, disabled or removed them and restarted with ADMIN_EMAIL still set.
- **Mail.** A relay that's down across a restart, and refused and deferred addresses among good ones.
- **The editor.** Dragging, also off the map, sliders on a slow network, and two tabs changing and removing one path.
- **Reports and tables.** Sixteen ways to write minutes, odd addresses, deleting a page's last trip, searches, sorting, and three other locales and time zones.
- **Rounds.** Leaving or signing out during a slow save, a part open in two tabs, full storage, and reopening the browser. A closure reached a frozen tab at once, and a silently dropped connection in 30 seconds.
- **Installing.** Upgrades from 8156ff6 and 08dab87 with a half-entered report open kept the map, the trips, the typing and, from the later one, the round. Plain HTTP on a local name works, with nine tabs open. A journal that's cut short is refused, with the reason.
- **Size.** With 484 landmarks and about 6,000 trips, no screen or change kept the page busy for over 0.4 s.

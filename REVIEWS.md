# Reviews

## 2027-01-08, at 1745d46

### What I tried

- **The built page, in Chromium.** I read the tonnes and kilograms at every minute of the four shifts, with and without the rescue, against the strips and the tickets. The recorded board was the same either way. I compared 40 random sessions of playing, scrubbing, calls and Undo with the same minute after a reload. I also tried pointing, Tab and touch on the weights, the keys from several controls, double clicks at five window sizes, full storage, and leaving a long search.
- **The rules, from a program that isn't committed.** I compared the strips' words and the crews' answers with how the day ends, on 40,000 random versions, and replayed the best plans of 24,000 more. Nothing panicked, and every plan came true. A random search for a rescue after "the day was lost" found one only by handing a street over twice.

### Bugs

**1. A street is red while a neighbor has the room and time for it.**

- **Input.** On Monday at 12:35, hand Archer Row and Weir Lane to Cedar. Go to 12:44, and pick Keep Street.
- **Right answer.** Amber, with Cedar finishing at 14:24. Cedar is empty, and is driving to Archer Row. Doing Keep Street between its two streets brings it to the tip at 14:24, as the page itself shows if the call is made at 12:51. SPEC.md has a street amber while a neighbor has the room and time, and README.md says that a crew fits a handed street into its round wherever that adds the least driving. README.md lets red turn amber again because of a trip to unload or a lane that will reopen, and there's neither here.
- **What it did.** From 12:44 to 12:50 it says "Red: Alder can't get to 69 bins, and no neighbor can. Try scrubbing back." Cedar answers "No time. Wouldn't reach the tip until 14:32" (14:33 from 12:48). At 12:51, with no news, the street is amber again. Handing it over at 12:44 sends Cedar to Weir Lane first and loses Archer Row, for "9 missed, not 11". The same call at 12:43 or 12:51 gives "8 missed, not 11".
- Other pairs do it too. With Archer Row and Tower Hill handed to Cedar at 13:00, the rules have Keep Street red for seven minutes, and amber at 13:07.

**2. Find a street doesn't know the names on the map.** This one is small.

- **Input.** Type "Weir Ln" or "Abbey Rd" in Find a street.
- **Right answer.** Weir Lane, or Abbey Road. That's how the map spells them, and this box is the keyboard's way to a street that isn't at risk.
- **What it did.** It says "No street has that name." The map has 18 names that end in Ln or Rd.

### For the owner to decide

1. **Should "the day was lost" allow for passing a street on?** README.md and Help admit this gap, but the timeline says just "Day lost 12:47" on Tuesday, beside a version that starts six minutes later and reads "All 4 streets saved". At 12:53, hand Fish Street and Tanner Row to Damson, and Dyers Lane and Silver Street to Birch. Then hand Fish Street to Birch at 13:20, and Dyers Lane to Damson at 13:38. Monday can be saved from 12:47 in the same way.
2. **Should Best calls say when waiting would help?** On Wednesday at 08:14, hand Fish Street, Herons Reach, Dyers Lane and Lark Rise to Damson, and Gas Street to Birch. Lark Rise is amber, but the card says "Saves 0 of 1 at risk" and "No calls were found", and has no steps. At 08:15, with no news, it says "Saves 1 of 1", until 13:34. She could give up on a street that she has five hours to save.
3. **Should a tap show the kilograms?** With touch alone, neither tapping the line nor holding it shows them. The ticket names only pointing and the keyboard, but the page is laid out for phones, which had the exact figures before.
4. **Should the kilograms stay while she points and steps?** As README.md says, an arrow key hides them. Moving the pointer along the line doesn't bring them back: it has to leave and return. Clicking the line first avoids this.
5. **Is half a minute too long for the cost of waiting?** The slowest version that I found took 3 seconds for the plan and 37 more for the steps, which is within what README.md reports. It's Tuesday at 12:21, after handing Cedar Gas Street, Falcon Way, Coal Yard and Herons Reach at 09:38, Dairy Lane and Rye Close at 09:58, and Weir Lane, Chapel Row and Well Street at 10:02.

## 2027-01-08, second review, at 8f6f893

The code hasn't changed since the review above, so its bugs and questions still stand. I looked elsewhere.

### What I tried

- **The built page, in Chromium.** I tried the strips at ten window widths, Last calls, a click on every street and its name, zooming and then making a call, the keys behind a dialog, and going offline. With 30 calls and 41 amber streets, the plan and its steps took 4 seconds, and Fast kept its pace.
- **The hindsight, from a program that isn't committed.** "Until then" is true at every earlier minute of the four shifts, for the crews that it names. After the lost minute, no calls made at once save the day, even if they move streets that weren't missed.
- **The other rules, in the same way.** I tried a handed street in every other place in the round, and checked the strips, the feed and the reasons for a no on 3,000 random versions. On 949 versions with five or six amber streets, Best calls matched trying every plan, and its steps matched a search at every minute.

### Bugs

**1. With Tuesday's bridges shut, a crew takes a handed street the long way round, and can say "No time" when it has time.** Unlike bug 1 above, it takes only one handed street.

- **Input.** On Tuesday, with no calls, go to 10:59 and pick Rye Close. For the "No time", hand Chapel Row to Cedar at 09:54, which it clears at 10:11. Then go to 11:12 and pick Rye Close.
- **Right answer.** Cedar would finish at 13:57 in the first case, and 14:12 in the second, by doing Rye Close last. The page gives just those times at 11:00 and 11:15, with no news between. README.md says that a crew fits a handed street in wherever that adds the least driving. It excuses a trip to unload and a lane that will reopen, but Cedar is empty and both bridges are shut for the day.
- **What it did.** At 10:59 Cedar answers "Would finish 14:19". If handed the street, it does it first, which is 22 minutes more driving. From 11:12 to 11:14 it answers "No time. Wouldn't reach the tip until 14:34", between a yes at 11:11 and a yes at 11:15. Handing it over at 11:12 leaves Cedar "4 min late, 1 street short", and the same call at 11:15 leaves "18 min to spare".
- It happens to amber streets too. Hand Gas Street and Weir Lane to Birch at 09:49, and pick Silver Street at 11:23. Birch answers "No time" and 14:32, though the rules have it finish at 14:16 by doing that street first. On the recorded days I found this only on Tuesday, from 10:55. In 9,000 random Tuesdays it never turned a street red.

**2. At 1024 by 768, a late crew's strip is out of line with the time axis, and its words are cut off.** This one is small.

- **Input.** In a window of that size, open Tuesday, press Try the rescue, and go to 12:30.
- **Right answer.** Cedar's closing line is under "Tip closes 14:30", like the other three, and its words can be read. SPEC.md has each strip show the finish against the closing time, and the layout tests include this size.
- **What it did.** On both boards, Cedar's chart runs past the board's edge. Its closing line is 22 pixels to the right of the others, at about 15:14 on the axis, and its line for now is out too. Its words end at "4 streets s", and what it's doing is missing. Monday at 11:00 and Thursday at 12:30 do the same, on the late crew's strip. The lines agree at a width of 1180 or more, and on a phone.

### For the owner to decide

1. **Should Try it in Last calls start from no calls?** The list says that each last call is "for that street alone", but Try it adds to her calls. On Monday, try Falcon Way and then Weir Lane, the first two rows. Both go to Birch, and Weir Lane is still missed, as if its last call were wrong. Ten of the eleven rows name Birch, and the list doesn't tell her to clear her calls first.
2. **Should the streets panel say which version it's about?** Once she has a call it's about hers, but only the feed beside it is labeled so. On Monday, press Try the rescue and go to 15:30. The recorded board has 11 red, and the panel says "Missed" and "None". Clicking red Keep Street on the recorded map gives "Collected: 81 bins, 1,134 kg".
3. **Should a call be able to change what a street weighs?** On Wednesday, Fish Street is 2,640 kg as recorded. Hand it to Damson at 06:30, and the same 88 bins are 1,232 kg, since Damson starts them before the news of heavy bins. Each board still adds up, but 1.4 t of that street's refuse is gone from hers, which README.md says "meets the same troubles".
4. **Is "best found" good enough at thirteen amber streets?** It's labeled, as the ticket allowed, and it saved one street too few in 2 of 52 versions with thirteen or fourteen. On Monday at 09:39, hand Rye Close, Cheapside, Coal Yard and Fish Street to Alder, Kiln Lane to Birch, and Archer Row to Cedar. At 12:10, hand Chapel Row to Birch. At 12:35 it saves 10 of 13. These calls save 11: Keep Street, Abbey Road, Tower Hill and Cheapside to Cedar; Beacon Rise, Falcon Way and Herons Reach to Birch; and Friars Walk, Weir Lane, Well Street and Rye Close to Damson.

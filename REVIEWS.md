# Reviews

## 2027-01-08, at 1745d46

### What I tried

- **The built page, in Chromium.** I read the tonnes and kilograms at every minute of the four shifts, with and without the rescue, against the strips and the tickets. The recorded board was the same either way. I compared 40 random sessions of playing, scrubbing, calls and Undo with the same minute after a reload. I also tried pointing, Tab and touch on the weights, the keys from several controls, double clicks at five window sizes, full storage, and leaving a long search.
- **The rules, from a program that isn't committed.** I compared the strips' words and the crews' answers with how the day ends, on 40,000 random versions, and replayed the best plans of 24,000 more. Nothing panicked, and every plan came true. A random search for a rescue after "the day was lost" found one only by handing a street over twice.

### Bugs

**1. A street is red while a neighbor has the room and time for it.**

- **Input.** On Monday at 12:35, hand Archer Row and Weir Lane to Cedar. Go to 12:44, and pick Keep Street.
- **Right answer.** Amber, with Cedar finishing at 14:24. Cedar is empty, and is driving to Archer Row. Doing Keep Street between its two streets brings it to the tip at 14:24, as the page itself shows if the call is made at 12:51. SPEC.md has a street amber while a neighbor has the room and time, and README.md says that a crew fits a handed street into its round wherever that adds the least driving. README.md lets red turn amber again because of a trip to unload or a lane that will reopen, and there's neither here.
- **What it did.** From 12:44 to 12:50 it says "Red: Alder can't get to 69 bins, and no neighbor can. Try scrubbing back." Cedar answers "No time. Wouldn't reach the tip until 14:32" (14:33 from 12:48). At 12:51, with no news, the street is amber again. Handing it over at 12:44 sends Cedar to Weir Lane first and loses Archer Row, for "9 missed, not 11". The same call at 12:43 or 12:51 gives "8 missed, not 11".
- Other pairs do it too. With Archer Row and Tower Hill handed to Cedar at 13:00, the rules have Keep Street red for seven minutes, and amber at 13:07.

**2. Find a street doesn't know the names on the map.** This one is small.

- **Input.** Type "Weir Ln" or "Abbey Rd" in Find a street.
- **Right answer.** Weir Lane, or Abbey Road. That's how the map spells them, and this box is the keyboard's way to a street that isn't at risk.
- **What it did.** It says "No street has that name." The map has 18 names that end in Ln or Rd.

### For the owner to decide

1. **Should "the day was lost" allow for passing a street on?** README.md and Help admit this gap, but the timeline says just "Day lost 12:47" on Tuesday, beside a version that starts six minutes later and reads "All 4 streets saved". At 12:53, hand Fish Street and Tanner Row to Damson, and Dyers Lane and Silver Street to Birch. Then hand Fish Street to Birch at 13:20, and Dyers Lane to Damson at 13:38. Monday can be saved from 12:47 in the same way.
2. **Should Best calls say when waiting would help?** On Wednesday at 08:14, hand Fish Street, Herons Reach, Dyers Lane and Lark Rise to Damson, and Gas Street to Birch. Lark Rise is amber, but the card says "Saves 0 of 1 at risk" and "No calls were found", and has no steps. At 08:15, with no news, it says "Saves 1 of 1", until 13:34. She could give up on a street that she has five hours to save.
3. **Should a tap show the kilograms?** With touch alone, neither tapping the line nor holding it shows them. The ticket names only pointing and the keyboard, but the page is laid out for phones, which had the exact figures before.
4. **Should the kilograms stay while she points and steps?** As README.md says, an arrow key hides them. Moving the pointer along the line doesn't bring them back: it has to leave and return. Clicking the line first avoids this.
5. **Is half a minute too long for the cost of waiting?** The slowest version that I found took 3 seconds for the plan and 37 more for the steps, which is within what README.md reports. It's Tuesday at 12:21, after handing Cedar Gas Street, Falcon Way, Coal Yard and Herons Reach at 09:38, Dairy Lane and Rye Close at 09:58, and Weir Lane, Chapel Row and Well Street at 10:02.

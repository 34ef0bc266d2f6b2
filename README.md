# Collection Day Replay

This page replays a day of refuse collection, for a depot supervisor who wants to know when the missed streets were lost. It finds the last minute at which other trucks could have saved them. You can go back, hand streets to other crews, and watch your version of the day beside the recorded one. The town of Wendlebury is made up, as are its four shifts, each with its own trouble.

## Try it on Monday

It's a web page with no server, and you need Stet to start it. Run this in the project's folder, and open http://127.0.0.1:8080.

    stet run --watch

Stet's pages are experimental, and this one has been tried only in Chromium.

1. **See when the day was lost.** The page opens on the end of Monday, when Alder's truck broke down and eleven streets were missed. They're red on the map, and the card beside it says "The day was lost at 12:43". Press **Go to 12:43**. The streets turn amber, since another crew could still take each one.
2. **Ask for the best calls.** A call hands one street to another crew. Press **Best calls**. The card says "Saves 11 of 11 at risk", and shares the streets among Birch, Cedar and Damson. Below that is what you could save if you waited, which begins "11 until 12:43" and "10 until 12:54".
3. **Make them.** Press **Make these calls**. A second board opens with your version, and the card says "All 11 streets saved".
4. **Compare the boards.** Press **Play both**, and let the clock run to 15:30. The recorded board ends with 42 streets collected and 11 red, for 46.8 t. Yours has all 53 collected, for 58.1 t.

## What's proved, and what's only tested

It's proved that the weight collected equals the weight aboard plus the weight tipped, and that no call alters the recorded day. It's also proved that a moment is the same however you reached it, that forecasts and advice use only the events up to then, and that the streets' colors match what the simulated crews would do with no more news. Every plan from Best calls is checked to do no harm before it's shown.

It's only tested that a plan is the best one, and that the minute at which the day was lost, the last calls and the cost of waiting are right. The crews' choices of job and route are only tested too, as is all that the page draws. [The proofs and tests](#the-proofs-and-tests) has the details.

## The rules

### The boards

- A shift opens on how it ended. Press **Replay the day**, or drag along the timeline. **Help** lists the keys.
- The boards, the feed and the best calls know only what had been heard by the minute on the clock, and believe an estimate until it's corrected. The timeline, the last calls and the card that says how the day ends use hindsight.
- A street that's set to be missed is **amber** while a neighbor has the room and time for it, and **red** once none does. Each street is judged by itself, so several can be amber when there's no longer time for them all.
- A street's **neighbors** are the crews whose planned rounds come within 15 minutes of it. One has the room and time if it would collect and tip the street, with an extra trip if need be, and miss none of its other streets because of it. If it's set to miss some anyway, its answer says how many, and names no finish.
- A street is **collected** once its bins are lifted, even if its load never reaches the tip. So Tuesday's Cheapside is never amber, though its 1,120 kg stays on Cedar overnight.

### Your calls

- To make a call, pick a street on the map, or type its name in **Find a street**, in full or as the map spells it. Then press **Hand over** beside a crew.
- A call replaces any about the same street from its minute on.
- Your version meets the same troubles as the recorded one. With two boards, the list of streets and a street's card are about yours, whichever map you pick it on, and are headed **Your version**. If the street stands differently on the recorded board at that minute, its card adds **As recorded**.
- Each tab has its own calls, which outlast a reload and last as long as the tab. Their list says how many there are, and on a 1920 by 1080 display it shows eleven without scrolling.
- **Undo** puts the open shift's calls back as they were before your last change to them, whatever made it. It goes back one step, leaves the clock alone, and doesn't outlast a reload.

### The crews

A truck holds 10,000 kg, lifts 4 bins a minute, and takes the quickest open route. It starts a street only if all of it will fit aboard and reach the tip's gate by closing, on the lanes that are open now. Once it has set out for a street it keeps to that one, unless news puts it out of reach or the crew is handed another.

A crew waits for a lane where it stands, and doesn't unload meanwhile. If it's cut off from the tip, it waits until that closes and then goes home. A crew that has gone home can be sent out again.

Bins weigh what was last heard of their district when a crew starts on them. So a call that has a street started sooner or later can change its weight.

A crew **orders its round** only when it's handed a street, and keeps that order if a lane is shut later, or a street is taken from it.

- It finishes any street that it's lifting, and then takes the order with the least driving, ending at the tip. Its own streets keep their usual order.
- It starts each street at the nearer end. It goes along all of a half-done street in the time that the full bins take.
- In a tie its own street comes first, and then the handed one that the town lists first.
- The order is exact with **up to five** other crews' streets, not counting one that it's lifting. With more, it fits them in one at a time, as the town lists them, each wherever it then adds the least driving.
- It allows for lanes known to be shut for the day, but not for a trip to unload or a lane that will reopen. So, rarely, a red street turns amber again with no news, as it can beyond five handed streets.

### The strips

Each truck's strip has its load, its trips to unload, and its projected finish against the tip's closing time. The four strips share their board's axis at any width, and their words take another line if need be. A strip ends at 17:00, and a later mark is drawn at its edge.

A **late finish** is the minute at which a crew's last load would reach the tip's gate, if it were told at the minute on the clock that the tip would stay open for it. It finishes any street or unloading that it's in, or its drive to the next junction, and goes on by the rules above. It stands idle only for a repair, or for a lane that it needs to reach its streets or the tip. So the finish slips a minute for each minute that the crew really stays at the depot, and it can run past midnight. The strip's words, its finish mark and its dotted line all follow this. After closing the words are "Didn't finish", and the mark and the line go on.

A strip says "Won't finish" if the truck, or a lane that it needs, is out for the day. It also does if the crew will give up on a street or a load that a reopened lane would have got to the tip in time.

### Tonnes and kilograms

The line at the top of each board is in **tonnes**, always to one decimal, and every other weight is in kilograms. Point at the line, or reach it with Tab, for that board's exact **kilograms**, which follow the clock. If you're only pointing, a key hides them until you point again. Touch alone doesn't show them.

Collected and tipped go to the nearest tenth, with 50 kg rounding up. Aboard is the difference, so that the line adds up. It isn't always the nearest tenth, but it's less than a tenth from the true weight.

### Hindsight

**The day was lost** at the last minute at which handing over the missed streets, all at once, would have saved every one. **Try the rescue** makes those calls. On these four shifts, handing the streets over one at a time in an order of your own does no better, though passing a street on a second time can win a few minutes.

A street's **last call** is the last minute at which handing it over would have saved it and cost no other. In **Last calls**, **Try it** adds to your calls, so clear them first to try that street alone.

### Best calls

**Best calls** (or the B key) pauses, and advises on your version at that minute, as if no more news or calls would come. Looking changes no call, and **Make these calls** is the same as making each by hand. The card follows the clock, the shift and your calls until you close it or make its calls, and shows no advice while the day plays.

- A **plan** hands some amber streets to neighbors, each street once, all at this minute, in the order in which the town lists its streets. A crew may both give and take. The plan allows for any call of yours at this minute that it would replace.
- A plan **does no harm**. Every handed street is collected and tipped, no street that's on course is lost, and no crew is left with more aboard overnight.
- The **best** plan leaves the fewest streets missed. A street that isn't handed over counts as saved if its own crew then gets to it. Among such plans, its last load, of the crews that take streets, reaches the tip's gate soonest. After that it has the fewest calls, and any other tie goes the same way every time.
- The **cost of waiting** is how many streets the best plan would save at each later minute. Each step ends on the minute before the number first falls below it, so a number that comes back later isn't listed. Picking a step moves the clock there, where more news may have come. With no plan there's no cost of waiting, though a later minute may have one.
- With **more than twelve** amber streets, the plan and the steps are the best found, and say so. A search at a step's own minute can then find a different number.

At Monday's hardest minutes the plan took under half a second in Chromium, and its steps under two. A version with thirteen streets at risk behind Tuesday's closed bridges took 9 seconds, and 105 for the steps. The page stays usable meanwhile.

## The proofs and tests

The rules in this table are **proved**, for any events and any calls. Three limits apply to them all:

- **The proofs stop short of the screen.** They cover the figures and the state behind the page, and not that it draws them rightly for the board, shift and minute that you're looking at.
- **They take the crews' choices as given.** "Would" means with no more news, in a plain simulation that runs each crew a minute at a time. That uses the page's own code for routes, neighbors, the order of a round and each next job. So a forecast is proved to match what the crews would do, and not to be the best that they could do.
- **They say nothing of a calculation that crashes.** That none does is only tested.

| What's proved | Where the proof stops | In site/src/rules |
|-|-|-|
| **The weights balance,** though the three are counted separately. No truck is overloaded, and no news or handover moves any weight. | | ledger.stet, world/news.stet |
| **The tonnes** are rounded as above, and add up. Aboard is never negative, and is 0.0 when the trucks are empty. | | ../display/weights.stet |
| **Each uncollected street is on exactly one round,** and a collected one is on none. A handover moves just its own street, and no other news moves any. | | world.stet, world/news.stet |
| **A handover leaves each truck where it stands** on the map, with the same heading. | Where it goes next isn't covered. | ../display/places.stet |
| **A round's order has the least driving,** with up to five handed streets. With any number, it has each street once, and the crew's own in their order. | It goes by the search's own reckoning of each drive. That the search gets the right streets, starting point and shut lanes is only tested. | rounds.stet |
| **Forecasts and advice use only the past.** The trucks, colors, projected finishes, best calls and cost of waiting depend on just the news and your calls up to that minute. | That the card never shows advice for another minute, shift or set of calls is only tested. | scene.stet, briefing.stet, session.stet |
| **Both boards depend only on the shift, the minute and your calls.** The recorded one is the shift's record, whatever you call or undo, and yours matches it until your first call. A paused replay is exactly on its minute. | | controls.stet, session.stet |
| **Skipping to a minute** gives the same trucks, bins, weights and tickets as going through every minute before it. | The feed and the strips' history aren't covered. | replay.stet, solo.stet |
| **No call is lost.** A new call joins yours, and replaces only as above. **Make these calls** replaces no more, and adds only the plan's. **Undo** does as above, and touches no other shift. The clock's controls and the shortcut keys alter no call. | That all of a plan's calls are added is only tested, as are taking a call back and keeping calls through a reload. | controls.stet, session.stet |
| **The colors** are as above, and just the amber and red streets would be missed. A crew says yes exactly when it has the room and time. If it names a finish too, its last load would reach the gate then, with its whole round done. | The reason and the time that a crew gives with a no are only tested. | forecast.stet, answers.stet |
| **A strip's count of streets short** is right, and a crew that's short never has a finish by closing. A finish in time is the crew's last arrival at the tip to unload. | That it then has nothing left to tip is only tested. | finishes.stet |
| **A late finish** is as above. A crew that won't get everything tipped has one whenever that minute is after closing. | The dotted line is only tested, as is that a truck or lane that's out for the day stays out. | finishes.stet, solo.stet |
| **A plan names just the streets that would be saved and left over.** Each crew that it lists would reach the gate at the minute given, and be short by the number given. | That **Make these calls** gives the version that the plan was judged on is only tested, as is which crew each street is listed under. | plan.stet |

That a plan does no harm is **checked on every call** to the search, and a plan that fails isn't shown. The check is proved to pass only plans that do none, and that hand amber streets to neighbors at this minute.

**Nothing is proved of "the day was lost", the rescue or the last calls.** Their search needs a record with no handovers in it, which is checked on every call, and true of all four shifts.

These are **only tested**, mostly on generated days that are full of trouble:

- **The crews' choices.** With no more news, a crew that sets out for a street collects it and tips its load. It starts each job where it stands, enters no blocked lane, and is never idle when thinking again would find it something to do.
- **The routes and the neighbors,** against a slower way of finding them.
- **That a crew really drives least** in the order that it picks, by driving out every allowed order of rounds that have under a thousand, with and without shut lanes. So are its ties, the rule beyond five, and that streets handed to one crew at one minute give the same day in any order.
- **That a late finish wastes no time.** A test follows each dotted line, and finds the repair or the blocked lane behind every standstill.
- **The finishes that are in time,** and that some handover saves an amber street without costing another, by replaying the whole day.
- **The last calls and when each day was lost,** by trying every later minute of the four shifts, with the calls made at once and one at a time.
- **That Best calls finds the best plan,** and that it comes true, by replaying the whole day for every possible plan wherever up to four streets are amber. With more, its plan is replayed and compared with known answers, mostly Monday's. The cost of waiting is compared with known answers and with a search at every minute.
- **All that the page draws,** and that each control asks for the right change. Page tests read back the figures, the lists and the drawings, and check the strips at 22 widths from 320 to 3,840. One follows the example above, one plays, skips and rewinds past three calls, and one checks both boards after each of many random steps, reloads among them.

## The code

    stet test       # runs the tests, some of them in Chromium
    stet prove      # proves the claims
    stet release    # writes the site to site/dist

In site/src:

- rules/ has the town, the simulation and the searches, with no vars or views. The parts of world.stet are in world/, and the longer lemmas in proofs/.
- display/ turns their answers into words and shapes, and views/ draws those, with its own labels and fixed sentences.
- desk.stet, hindsight.stet and adviser.stet have the page's state, and the .tests files beside them are the page tests.

saved/, at the project's top, records the form in which calls are stored.

The spec functions, solo.stet and the tests' slow models are kept apart from the code that they check, as is `judge` in plan.stet from the search. Merging them would let one slip change both.

The page uses Stet's look, icons, tabs, dialog, tooltips, shortcuts, combobox, extra/data_table and extra/zoomable. A board's kilograms are in the tooltips' hover card, since a plain tooltip keeps its first words while the day plays. It leaves out extra/panes, since the two versions are easiest to compare at the same size. It has no toasts, since what a call achieves stays on the screen, and no menus, since every choice fits in view. Undo doesn't use extra/undo, since its one step is a single field that the claims can speak of. A plan isn't a data table, since it has a few lines for each crew and nothing to sort.

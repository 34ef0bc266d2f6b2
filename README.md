# Collection Day Replay

A control room replay of a refuse collection day in the made-up town of Wendlebury. It finds the last minute at which other trucks could have saved the streets that were missed, and lets you try the call yourself. There are four shifts, each with its own trouble.

It's a web page with no server, written in Stet. Stet's pages are experimental, and this one has been tried only in Chromium.

    stet run --watch    # serves the page
    stet test           # runs the tests, some of them in Chromium
    stet prove          # proves the claims
    stet release        # writes the site to site/dist

## Using it

- A shift opens on how it ended. Press **Replay the day**, or drag along the timeline.
- A street that's set to be missed is **amber** while a neighboring crew has the room and time for it, and **red** once none does. Each truck's strip has its load, its trips to unload, and its projected finish against the tip's closing time. The four strips share their board's axis at any width, and their words take another line if need be.
- Pick a street on the map, or type its name in **Find a street**, in full or as the map spells it. Then **hand it over**. Your version plays beside the recorded one, and meets the same troubles. A call replaces any about the same street from that minute on. Your calls outlast a reload, and last as long as the tab. Each tab has its own. Their list says how many there are, and on a 1920 by 1080 display it shows eleven without scrolling.
- With two boards, the list of streets and a street's card are about your version, whichever map you pick it on, and are headed **Your version**. If the street stands differently on the recorded board at that minute, its card adds **As recorded**.
- **Best calls** (or the B key) pauses, and shows the best way to share out the amber streets at this minute, and what waiting would cost. **Make these calls** makes them yours, just as if you had made each by hand. Looking changes no call.
- **Undo** puts the open shift's calls back as they were before your last change to them, whatever made it. It goes back one step, leaves the clock alone, and doesn't outlast a reload.
- **Try the rescue** makes the calls that would have saved the whole day, and **Last calls** has the last chance for each street by itself. Its **Try it** adds to your calls, so clear them first to try that street alone. **Help** lists the keys.

The boards, the feed and the best calls know only what had been heard by the minute on the clock, and believe an estimate until it's corrected. The timeline, the last calls and the card that says how the day ends use hindsight.

## Tonnes and kilograms

The line at the top of each board is in **tonnes**, always to one decimal. Point at it, or reach it with Tab, to see it in exact **kilograms**, for that board and the minute on the clock. They follow the clock as the day plays. If you're only pointing, a key hides them until you point again. Touch alone doesn't show the kilograms. Every other weight is in kilograms: the trucks' loads, the feed and its tickets, a street's card, and what your version leaves aboard overnight.

The line adds up in tonnes too, which it wouldn't if each figure were rounded by itself. Collected and tipped go to the nearest tenth, with 50 kg rounding up, and aboard is the difference. So aboard isn't always the nearest tenth, but it's always less than a tenth from the true weight.

## The model

A truck holds 10,000 kg, lifts 4 bins a minute, and takes the quickest open route. It starts a street only if all of it will fit aboard and reach the tip's gate by closing, on the lanes that are open now. Once it has set out for a street it keeps to that one, unless news puts it out of reach or the crew is handed another. A crew that's cut off from the tip waits until it closes, and then goes home. A crew that has gone home can be sent out again. A street's neighbors are the crews whose planned rounds come within 15 minutes of it. One has the room and time if it would collect and tip the street, with an extra trip if need be, and miss none of its other streets because of it. If it's set to miss some anyway, its answer says how many, and names no finish.

A crew that's **handed a street** finishes any that it's lifting. It then works its round in the order that takes the least driving, ending at the tip, and allowing for lanes known to be shut for the day. Its own streets keep their usual order, and it starts each street at the nearer end. In a tie its own street comes first, and then the handed one that the town lists first. This is exact with **up to five** other crews' streets to order, not counting one that it's lifting. With more, it fits them in one at a time, as the town lists them, each wherever it then adds the least driving. It orders its round only when it's handed a street, and keeps that order if a lane is shut later, or a street is taken from it.

Bins weigh what was last heard of their district when a crew starts on them. So a call that has a street started sooner or later can change its weight.

A street is **collected** once its bins are lifted, even if its load never reaches the tip. So Tuesday's Cheapside is never amber, though its 1,120 kg stays on Cedar overnight.

Crews order their streets by driving alone, and don't reckon on a trip to unload or on a lane that will reopen. So, rarely, a red street turns amber again with no news, as it can beyond five handed streets. A crew waits for a lane where it stands, and doesn't unload meanwhile.

A **late finish** is the minute at which a crew's last load would reach the tip's gate, if it were told at the minute on the clock that the tip would stay open for it. It finishes any street or unloading that it's in, or its drive to the next junction, and goes on by the rules above. It still has to wait for a repair, or for a lane that it needs to reach its streets or the tip, but it stands idle for no other reason. So the finish slips a minute for each minute that the crew really stays at the depot, and it can run past midnight. The strip's words, its finish mark and its dotted line all follow this. After closing the words are "Didn't finish", and the mark and the line go on. A strip ends at 17:00, and a later mark is drawn at its edge.

A strip says "Won't finish" if the truck, or a lane that it needs, is out for the day. It also does if the crew will give up on a street or a load that a reopened lane would have got to the tip in time.

A crew that's handed a half-done street starts at the nearer end, and goes along all of it in the time that the full bins take.

Each street is judged by itself, so several can be amber when there's no longer time for them all. "The day was lost" is the last minute at which handing over the missed streets, all at once, would have saved every one. It counts only calls made at once. On these four shifts, handing them over one at a time in an order of your own does no better, though passing a street on a second time can win a few minutes. A street's last call is the last minute at which handing it over would have saved it and cost no other.

## The best calls

The advice is about the version that you're working on. It uses only the news and your calls up to the minute on the clock, as if no more would come.

A **plan** hands some amber streets to neighboring crews, each street once, all at this minute, in the order in which the town lists its streets. A crew may both give and take. Every handed street must be collected and tipped. No street that's on course may be lost, and no crew left with more aboard overnight. The **best** plan leaves the fewest streets missed. Among those, its last load, of the crews that take streets, reaches the tip's gate soonest. After that it has the fewest calls, and any other tie goes the same way every time.

A plan's call replaces one that you made about the same street at this minute, as any call does, and the plan allows for that. A street that isn't handed over counts as saved if its own crew then gets to it.

**The cost of waiting** is how many streets the best plan would save at each later minute, with no more news or calls. Each step ends on the minute before the number first falls below it, so a number that comes back later isn't listed. Picking a step moves the clock there, where more news may have come. With no plan there's no cost of waiting, though a later minute may have one.

With more than twelve amber streets, the plan and the steps are the **best found**, and say so. A search at a step's own minute can then find a different number.

The card follows the clock, the shift and your calls until you close it or make its calls, and shows no advice while the day plays. At Monday's hardest minutes the plan took under half a second in Chromium, and its steps under two. A version with thirteen streets at risk behind Tuesday's closed bridges took 9 seconds, and 105 for the steps. The page stays usable meanwhile.

## Its rules

The rules in this table are **proved**, for any events and any calls. Three limits apply to them all:

- **The proofs stop short of the screen.** They cover the figures and the state behind the page. That the page draws them rightly, for the board, shift and minute that you're looking at, is only tested.
- **They take the crews' choices as given.** "Would" means with no more news, in a plain simulation that runs each crew a minute at a time. It uses the page's own code for routes, neighbors, the order of a round and each next job. So a forecast is proved to match what the crews would do, and not to be the best that they could do.
- **They say nothing of a calculation that crashes.** That none does is only tested.

| Rule | What's proved | Where the proof stops | In site/src/rules |
|-|-|-|-|
| Weight collected equals weight aboard plus weight tipped | The three are counted separately, and always balance. No news or handover moves any weight. | | ledger.stet, world.stet |
| The line in tonnes is close, and adds up | Each figure is less than a tenth of a tonne from the true weight, and collected and tipped are the nearest tenths. Collected equals aboard plus tipped. Aboard is never negative, and is 0.0 when the trucks are empty. | | ../display/weights.stet |
| No truck is overloaded | No load is ever over 10,000 kg. | | ledger.stet, world.stet |
| No street is lost or shared | Each uncollected street is on exactly one round, and a collected one is on none. A handover moves just its own street, and no other news moves any. | | world.stet |
| A crew takes the order with the least driving | With up to five handed streets, no other order that keeps its own streets in theirs adds up to less driving, ending at the tip. With any number, the streets that it orders are all there once, with its own still in their order. | This is of the search, and goes by the page's own reckoning of each drive. That it's given the right streets, starting point and shut lanes is only tested, as is that the crew really drives what was reckoned. | rounds.stet |
| Forecasts use only events up to then | Two days that have the same events up to a minute have the same trucks, street colors and projected finishes at that minute. | | scene.stet |
| Skipping is the same as living through | Skipping to a minute gives the same trucks, bins, weights and tickets as going through every minute before it. | The feed and the strips' history aren't covered. | replay.stet, solo.stet |
| A moment looks the same however it was reached | Both boards depend only on the shift, the minute and your calls. The clock's controls and the shortcut keys never alter your calls, and a paused replay is exactly on its minute. | | controls.stet, session.stet |
| A handover never alters the recorded day | The recorded board is the shift's record at that minute, whatever you call or undo. Your version matches it until your first call. | | controls.stet, session.stet |
| No call is lost | A new call joins yours, and replaces only those about the same street from that minute on. **Make these calls** replaces no more than that, and adds only the plan's. | That it adds all of the plan's is only tested, as are taking a call back and keeping calls through a reload. | controls.stet, session.stet |
| Undo goes back one change | Undo brings back just the calls that the shift had before your last change. It moves no clock, and touches no other shift. | | controls.stet, session.stet |
| Advice uses only events up to its minute | Best calls and the cost of waiting go on just the news and your calls up to that minute, however you got there. They can't look up the recorded day. | That the card never shows advice for another minute, shift or set of calls is only tested. | briefing.stet, session.stet |
| A plan says what would happen | The streets that would be saved and left over are just those that it names. Each crew that it lists would reach the tip's gate at the minute given, and be short by the number given. | That **Make these calls** leads to the same version that the plan was judged on is only tested, as is which crew each street is listed under. | plan.stet |
| A handover leaves each truck where it stands | Each has the same point and heading on the map, just before and just after. | Where it goes next isn't covered. | world.stet, ../display/places.stet |
| Amber, then red | Just the amber and red streets would be missed. One is amber exactly when some neighbor, if handed it, would collect it, tip it and lose none of its own. A crew says that it has room and time in just those cases. If it names a finish too, its last load would reach the gate then, with its whole round done. | A red street can turn amber again, as the model says. The reason and the time that a crew gives with a no are only tested. | forecast.stet |
| A strip doesn't hide a miss | Its count of streets short is right, and a crew that's short never has a finish by closing time. A finish in time is the last minute at which the crew would arrive at the tip to unload. | That it then has nothing left to tip is only tested. | forecast.stet |
| A late finish is as defined above | For a crew that won't get everything tipped, it's when the last load would reach the gate, if the crew were told now that the tip would stay open. The crew has one whenever that's after closing. | That the crew is never needlessly idle meanwhile is only tested. So is the dotted line, and that a truck or lane that's out for the day stays out. | forecast.stet, solo.stet |

**A plan from Best calls does no harm.** That's **checked on every call** to its search, and a plan that fails isn't shown. The check is proved to pass only plans that hand amber streets to neighbors at this minute, get them collected and tipped, lose no street that's on course, and leave no crew with more aboard overnight.

**Nothing is proved of "the day was lost", the rescue or the last calls.** Their search needs a record with no handovers in it, which is checked on every call, and true of all four shifts.

These are **only tested**, mostly on generated days that are full of trouble:

- The crews' choices. With no more news, a crew that sets out for a street collects it and tips its load. It starts each job where it stands, enters no blocked lane, and is never idle when thinking again would find it something to do.
- The routes and the neighbors, against a slower way of finding them.
- That a crew really drives least in the order that it picks, by driving out every order that the rule allows, in rounds that have under a thousand, with and without shut lanes. So are its ties, the rule beyond five, and that streets handed to one crew at one minute give the same day in any order.
- That a late finish counts no time in which the crew could be working. A test follows each dotted line, and finds the repair or the blocked lane behind every standstill.
- The finishes that are in time, and that some handover saves an amber street without costing another, by replaying the whole day.
- The last calls and the minute at which each day was lost, by trying every later minute of the four shifts, with the calls made at once and one at a time.
- That Best calls finds the best plan, and that it comes true, by replaying the whole day for every possible plan wherever up to four streets are amber. With more, its plan is replayed and compared with known answers, mostly Monday's.
- The cost of waiting, against known answers and a search at every minute.
- That the strips stay in line and keep their words, at 22 widths from 320 to 3,840.
- All that the page draws, and that each control asks for the right change. Page tests read back the figures, the lists and the drawings. One plays, skips and rewinds past three calls, and one checks both boards after each of many random steps, reloads among them.

## The code

In site/src, rules/ has the town, the simulation and the searches, with no vars or views, and rules/proofs/ has the longer lemmas. display/ turns their answers into words and shapes, and views/ draws those. desk.stet, hindsight.stet and adviser.stet have the page's state, and saved/ at the top records the form in which calls are stored.

The page uses Stet's look, icons, tabs, dialog, tooltips, shortcuts, combobox, extra/data_table and extra/zoomable. It leaves out extra/panes, since the two versions are easiest to compare at the same size. It has no toasts, since what a call achieves stays on the screen, and no menus, since every choice fits in view. Undo doesn't use extra/undo, since its one step is a single field that the claims can speak of. A board's kilograms are in the tooltips' hover card, since a plain tooltip keeps its first words while the day plays. A plan isn't a data table, since it has a few lines for each crew and nothing to sort.

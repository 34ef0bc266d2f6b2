# Collection Day Replay

A control room replay of a refuse collection day in the made-up town of Wendlebury. It finds the last minute at which other trucks could have saved the streets that were missed, and lets you try the call yourself. There are four shifts, each with its own trouble.

It's a web page with no server, written in Stet. Stet's pages are experimental, and this one has been tried only in Chromium.

    stet run --watch    # serves the page
    stet test           # runs the tests, some of them in Chromium
    stet prove          # proves the claims
    stet release        # writes the site to site/dist

## Using it

- A shift opens on how it ended. Press **Replay the day**, or drag along the timeline.
- A street that's set to be missed is **amber** while a neighboring crew has the room and time for it, and **red** once none does. Each truck's strip has its load, its trips to unload, and its projected finish against the tip's closing time.
- Pick a street, and **hand it over**. Your version plays beside the recorded one, and meets the same troubles. Your calls last until the page is reloaded.
- **Try the rescue** makes the calls that would have saved the whole day, and **Last calls** has the last chance for each street by itself. **Help** lists the keys.

The boards and the feed know only what had been heard by the minute on the clock, and believe an estimate until it's corrected. The timeline, the last calls and the card that says how the day ends use hindsight.

## The model

A truck holds 10,000 kg, lifts 4 bins a minute, and takes the quickest open route. It starts a street only if all of it will fit aboard and reach the tip's gate by closing. A crew that has gone home can be sent out again. A street's neighbors are the crews whose planned rounds come within 15 minutes of it. One has the room and time if it would collect and tip the street, with an extra trip if need be, and miss no other street because of it.

Each street is judged by itself, so several can be amber when there's no longer time for them all. "The day was lost" is the last minute at which handing over the missed streets, all at once, would have saved every one. The search doesn't try calls at different minutes, or moving streets that weren't missed, so you may be able to beat it.

## Its rules

These are **proved**, for any events and any calls. They say nothing about a calculation that panics, and that none does is only tested.

| Rule | What's proved | In site/src/rules |
|-|-|-|
| Weight collected equals weight aboard plus weight tipped | The three are counted separately, and always balance. Making a handover moves no weight. | ledger.stet, world.stet |
| Forecasts use only events up to then | Two days that have the same events up to a minute have the same trucks, street colors and projections at that minute. | scene.stet |
| A moment looks the same however it was reached | Both versions' scenes are the same, whichever minutes the clock visited first. | session.stet |
| A handover never alters the recorded day | The recorded scene is the same whatever calls are being tried, and your version matches it until your first call. | session.stet |
| Amber, then red | A street that's set to be missed is amber if some other crew that neighbors it passes the check for room and time, and red if none does. | forecast.stet |

That a truck is never overloaded is **checked on every lift**.

These are **only tested**:

- That the forecast and the check for room and time are right. On generated days, they're compared with making the handover and replaying the whole day.
- The routes, against a slow model, and the crews' choices.
- The last calls and the minute at which each day was lost, by trying every later minute of the four shifts.
- All that the page draws and its controls do, including that a pause puts a gliding truck back on its minute. Page tests read back the figures, the lists and the drawings.

## The code

In site/src, rules/ has the town, the simulation and the search, with no vars or views. display/ turns their answers into words and shapes, and views/ draws those. desk.stet and hindsight.stet have the page's state.

The page uses Stet's look, icons, tabs, dialog, tooltips, shortcuts, combobox, extra/data_table and extra/zoomable. It leaves out extra/panes, since the two versions are easiest to compare at the same size. It has no toasts, since what a call achieves stays on the screen, and no menus, since every choice fits in view.

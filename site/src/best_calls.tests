import test_tabs { BrowserTab, css, open_tab, role, wait }
import ./helpers { ask_for_advice, await_advice, clock_on, hand_over, open_at, scrub_to }

with test_tabs

fn headline(tab: BrowserTab) -> Text { tab.texts(css(".best .headline")).join("") }

fn steps(tab: BrowserTab) -> Text { tab.texts(css(".steps li")).join(", ") }

fn last_finish(tab: BrowserTab) -> Text { tab.texts(css(".share .prospect")).max() else "none" }

fn open_shift_at(shift: Str, hour: Int, minute: Int) -> BrowserTab {
  tab = open_tab("/")
  tab.click(role(:tab, shift))
  scrub_to(tab, hour, minute)
  tab
}

test "late on Monday, the plan names each crew's streets and those left over" {
  set_time_limit(120s)
  tab = open_at(13, 19)
  ask_for_advice(tab)
  expect headline(tab) == "Saves 6 of 11 at risk"
  expect tab.texts(css(".share > *")) == [
    "Birch", "Finish 14:23, 7 min to spare", "Chapel Row, Well Street",
    "Cedar", "Finish 14:29, 1 min to spare", "Tower Hill, Beacon Rise",
    "Damson", "Finish 14:23, 7 min to spare", "Friars Walk, Abbey Road",
  ]
  expect tab.texts(css(".left-over"))
    == ["Left over: Keep Street, Archer Row, Falcon Way, Weir Lane, Herons Reach."]
  expect steps(tab).starts_with("6 until 13:20, 5 until 13:26, ")
  expect tab.count(css(".caveat")) == 0 and tab.count(css(".board")) == 1

  scrub_to(tab, 13, 46)
  await_advice(tab)
  expect headline(tab) == "All 11 at risk are red"
  expect tab.texts(css(".reason")) == ["No neighbor can help, so there are no calls to make."]
  expect tab.count(css(".best button")) == 1
}

test "Thursday has no calls when it's lost, and two once the tip's closing is known" {
  set_time_limit(120s)
  tab = open_shift_at("Thursday Gale warning", 11, 48)
  ask_for_advice(tab)
  expect headline(tab) == "Nothing is at risk" and tab.count(css(".best button")) == 1

  scrub_to(tab, 12, 15)
  await_advice(tab)
  expect headline(tab) == "Saves 2 of 3 at risk"
  expect last_finish(tab) == "Finish 12:58, 2 min to spare"
  expect steps(tab) == "2 until 12:16, 1 until 12:21, then none"
}

test "picking a step moves the clock there, and the advice follows" {
  set_time_limit(120s)
  tab = open_shift_at("Wednesday After the holiday", 10, 10)
  ask_for_advice(tab)
  expect headline(tab) == "Saves 4 of 4 at risk" and last_finish(tab).starts_with("Finish 13:53")
  expect steps(tab) == "4 until 12:23, 3 until 12:46, 1 until 13:38, then none"

  tab.click("4 until 12:23")
  await_advice(tab)
  expect clock_on(tab) == "12:23" and tab.is_visible("Best calls at 12:23")
  expect headline(tab) == "Saves 4 of 4 at risk" and last_finish(tab).starts_with("Finish 13:59")
  expect tab.count(css(".board")) == 1 and tab.is_disabled("Undo")
}

// Birch can't do Kiln Lane, so the plan hands it back, though Damson will still miss three.
test "a taking crew that would still be short says so, and names no finish" {
  set_time_limit(120s)
  tab = open_shift_at("Thursday Gale warning", 12, 37)
  hand_over(tab, "kiln_lane", "Birch")
  ask_for_advice(tab)
  expect tab.texts(css(".share > *")) == ["Damson", "Still 3 streets short", "Kiln Lane"]
}

test "the key pauses and advises, and playing on hides the advice" {
  set_time_limit(120s)
  tab = open_at(13, 30)
  tab.press("p")
  tab.press("b")
  expect tab.is_visible("Play") and tab.is_focused(css(".best"))
  await_advice(tab)
  expect headline(tab) == "Saves 3 of 11 at risk"

  tab.press("p")
  expect headline(tab) == "Pause for advice" and tab.count(css(".share, .steps")) == 0
  tab.click("Close best calls")
  expect tab.count(css(".best")) == 0
}

type Change = minute | shift | calls

test "advice is never shown for another minute, shift or set of calls" {
  set_time_limit(120s)
  tab = open_shift_at("Thursday Gale warning", 13, 40)
  tab.click(role(:tab, "Monday Burst hose"))
  scrub_to(tab, 13, 40)
  tab.click(css("[data-street=friars_walk] text"))
  ask_for_advice(tab)
  expect headline(tab) == "Saves 3 of 11 at risk" and steps(tab).starts_with("3 until 13:40")

  always(
    () => is_consistent(tab),
    () => {
      match each(Change.all) {
        :minute => tab.click("Forward 1 minute")
        :shift => tab.click(role(:tab, "Thursday Gale warning"))
        :calls => tab.click("Hand over to Cedar")
      }

      await_advice(tab)
      expect headline(tab) != "Saves 3 of 11 at risk"
    },
  )
}

// Monday's advice for 13:40 shows only at that minute of that shift, with no calls.
fn is_consistent(tab: BrowserTab) -> Bool {
  is_there =
    clock_on(tab) == "13:40" and tab.is_visible("Tip closes 14:30") and tab.count(css(".call")) == 0
  is_there or (headline(tab) != "Saves 3 of 11 at risk" and not steps(tab).starts_with("3 until"))
}

import test_tabs { BrowserTab, becomes_true, css, open_tab, role, wait }
import ./helpers {
  ask_for_advice, await_advice, await_review, board_picture, clock_on, hand_over, open_at,
  open_shift, pick, scrub_to, switch_to,
}

with test_tabs

fn headline(tab: BrowserTab) -> Text { tab.texts(css(".best .headline")).join("") }

fn steps(tab: BrowserTab) -> Text { tab.texts(css(".steps li")).join(", ") }

fn last_finish(tab: BrowserTab) -> Text { tab.texts(css(".share .prospect")).max() else "none" }

test "late on Monday, the plan names each crew's streets and those left over" {
  set_time_limit(120s)
  tab = open_at(13, 19)
  ask_for_advice(tab)
  expect headline(tab) == "Saves 6 of 11 at risk"
  expect tab.texts(css(".share > *")) == [
    "Birch", "Finish 14:23, 7 min to spare", "Chapel Row, Well Street",
    "Cedar", "Finish 14:29, 1 min to spare", "Tower Hill, Beacon Rise",
    "Damson", "Finish 14:23, 7 min to spare", "Friars Walk, Abbey Road",
  ]
  expect tab.texts(css(".left-over"))
    == ["Left over: Keep Street, Archer Row, Falcon Way, Weir Lane, Herons Reach."]
  expect steps(tab).starts_with("6 until 13:20, 5 until 13:26, ")
  expect tab.count(css(".caveat")) == 0 and tab.count(css(".board")) == 1

  scrub_to(tab, 13, 46)
  await_advice(tab)
  expect headline(tab) == "All 11 at risk are red"
  expect tab.texts(css(".reason")) == ["No neighbor can help, so there are no calls to make."]
  expect tab.count(css(".best button")) == 1
}

test "Thursday has no calls when it's lost, and two once the tip's closing is known" {
  set_time_limit(120s)
  tab = open_at(11, 48, shift: :gale)
  ask_for_advice(tab)
  expect headline(tab) == "Nothing is at risk" and tab.count(css(".best button")) == 1

  scrub_to(tab, 12, 15)
  await_advice(tab)
  expect headline(tab) == "Saves 2 of 3 at risk"
  expect last_finish(tab) == "Finish 12:58, 2 min to spare"
  expect steps(tab) == "2 until 12:16, 1 until 12:21, then none"
}

test "picking a step moves the clock there, and the advice follows" {
  set_time_limit(120s)
  tab = open_at(10, 10, shift: :holiday)
  ask_for_advice(tab)
  expect headline(tab) == "Saves 4 of 4 at risk" and last_finish(tab).starts_with("Finish 13:53")
  expect steps(tab) == "4 until 12:23, 3 until 12:46, 1 until 13:38, then none"

  tab.click("4 until 12:23")
  await_advice(tab)
  expect clock_on(tab) == "12:23" and tab.is_visible("Best calls at 12:23")
  expect headline(tab) == "Saves 4 of 4 at risk" and last_finish(tab).starts_with("Finish 13:59")
  expect tab.count(css(".board")) == 1 and tab.is_disabled("Undo")
}

// Birch can't do Kiln Lane, so the plan hands it back, though Damson will still miss three.
test "a taking crew that would still be short says so, and names no finish" {
  set_time_limit(120s)
  tab = open_at(12, 37, shift: :gale)
  hand_over(tab, "kiln_lane", "Birch")
  ask_for_advice(tab)
  expect tab.texts(css(".share > *")) == ["Damson", "Still 3 streets short", "Kiln Lane"]
}

test "a plan names a street that it saves with no call" {
  set_time_limit(120s)
  tab = open_at(9, 1, shift: :gale)
  hand_over(tab, "lock_view", "Birch")
  scrub_to(tab, 9, 26)
  hand_over(tab, "dyers_lane", "Damson")
  scrub_to(tab, 9, 58)
  hand_over(tab, "silver_street", "Damson")
  hand_over(tab, "well_street", "Damson")
  hand_over(tab, "kiln_lane", "Birch")
  ask_for_advice(tab)
  expect headline(tab) == "Saves 2 of 2 at risk"
  expect tab.texts(css(".share > *")) == ["Cedar", "Finish 12:35, 1h 55m to spare", "Well Street"]
  expect tab.texts(css(".also")) == ["Also saved, with no call: Silver Street."]
}

test "an amber street can have no harmless plan and no steps, and have both a minute later" {
  set_time_limit(120s)
  tab = open_at(8, 17, shift: :gale)
  hand_over(tab, "abbey_road", "Damson")
  scrub_to(tab, 8, 45)
  hand_over(tab, "park_road", "Damson")
  hand_over(tab, "ferry_lane", "Alder")
  ask_for_advice(tab)
  expect tab.texts(css(".best p")) == [
    "Saves 0 of 1 at risk",
    "No calls were found that would save a street and do no harm.",
    "Left over: Park Road.",
  ]
  expect tab.count(css(".steps")) == 0

  scrub_to(tab, 8, 46)
  await_advice(tab)
  expect headline(tab) == "Saves 1 of 1 at risk"
  expect tab.texts(css(".share :is(h3, .taken)")) == ["Birch", "Park Road"]
  expect steps(tab) == "1 until 13:38, then none"
}

test "with just one street at risk, Best calls says when that one is red" {
  set_time_limit(120s)
  tab = open_shift(:gale)
  await_review(tab)
  tab.click("Try the rescue")
  tab.click("Take back Gas Street at 11:48")
  expect tab.texts(css(".trial .headline")) == ["1 missed, not 3"]

  scrub_to(tab, 13, 0)
  ask_for_advice(tab)
  expect headline(tab) == "The 1 at risk is red"
  expect tab.texts(css(".left-over")) == ["Left over: Gas Street."]
}

test "the B key pauses and advises, and playing on hides the advice" {
  set_time_limit(120s)
  tab = open_at(13, 30)
  tab.press("p")
  tab.press("b")
  expect tab.is_visible("Play") and tab.is_focused(css(".best"))
  await_advice(tab)
  expect headline(tab) == "Saves 3 of 11 at risk"

  tab.press("p")
  expect headline(tab) == "Pause for advice" and tab.count(css(".share, .steps")) == 0
  tab.click("Close best calls")
  expect tab.count(css(".best")) == 0
}

type Change = minute | shift | calls

test "advice is never shown for another minute, shift or set of calls" {
  set_time_limit(120s)
  tab = open_at(13, 40, shift: :gale)
  switch_to(tab, :hose)
  scrub_to(tab, 13, 40)
  pick(tab, "friars_walk")
  ask_for_advice(tab)
  expect headline(tab) == "Saves 3 of 11 at risk" and steps(tab).starts_with("3 until 13:40")

  always(
    () => is_consistent(tab),
    () => {
      match each(Change.all) {
        :minute => tab.click("Forward 1 minute")
        :shift => switch_to(tab, :gale)
        :calls => tab.click("Hand over to Cedar")
      }

      await_advice(tab)
      expect headline(tab) != "Saves 3 of 11 at risk"
    },
  )
}

// Monday's advice for 13:40 shows only at that minute of that shift, with no calls.
fn is_consistent(tab: BrowserTab) -> Bool {
  is_there =
    clock_on(tab) == "13:40" and tab.is_visible("Tip closes 14:30") and tab.count(css(".call")) == 0
  is_there or (headline(tab) != "Saves 3 of 11 at risk" and not steps(tab).starts_with("3 until"))
}

// The plan can be made while its steps are still being worked out.
fn await_plan(tab: BrowserTab) {
  tab.click("Best calls")
  expect becomes_true(30s, () => tab.is_visible("Make these calls"))
}

test "making Monday's plan replaces a later call, and Undo takes it all back" {
  set_time_limit(240s)
  tab = open_at(13, 30)
  hand_over(tab, "keep_street", "Cedar")
  scrub_to(tab, 12, 10)
  recorded = board_picture(tab, "recorded")
  await_plan(tab)
  expect headline(tab) == "Saves 11 of 11 at risk"
  promised = tab.texts(css(".share .prospect"))
  expect promised.max() == "Finish 14:04, 26 min to spare"
  expect tab.texts(css(".call")) == ["13:30 Keep Street → Cedar"]

  tab.click("Make these calls")
  expect tab.texts(css(".call time")) == List.filled(11, "12:10")
  expect tab.texts(css(".trial p")) == ["All 11 streets saved"] and tab.count(css(".best")) == 0
  expect tab.texts(css("#tried .tally :is(.status-amber, .status-red)")) == ["0 amber", "0 red"]
  expect tab.texts(css("#tried .strip:not(.late) .prospect > *")).chunks(2).map(it => it.join(", "))
    == promised
  expect board_picture(tab, "recorded") == recorded
  expect tab.texts(css("#recorded .tally .status-amber")) == ["11 amber"]

  tab.click("Undo")
  expect tab.texts(css(".call")) == ["13:30 Keep Street → Cedar"] and clock_on(tab) == "12:10"
  tab.click("Clear my calls")
  tab.click("Undo")
  expect tab.texts(css(".call")) == ["13:30 Keep Street → Cedar"]
}

test "a plan that's made on a promised repair meets the news that follows" {
  set_time_limit(120s)
  tab = open_at(10, 52)
  await_plan(tab)
  expect headline(tab) == "Saves 5 of 5 at risk" and last_finish(tab).starts_with("Finish 13:24")
  tab.click("Make these calls")
  expect tab.texts(css(".trial .headline")) == ["6 missed, not 11"]
}

test "a plan adds to her earlier calls" {
  set_time_limit(120s)
  tab = open_at(12, 50)
  await_plan(tab)
  expect headline(tab) == "Saves 10 of 11 at risk" and last_finish(tab).starts_with("Finish 14:24")
  tab.click("Close best calls")
  scrub_to(tab, 12, 10)
  hand_over(tab, "keep_street", "Cedar")
  scrub_to(tab, 12, 50)
  await_plan(tab)
  expect headline(tab) == "Saves 10 of 10 at risk" and last_finish(tab).starts_with("Finish 14:25")
  tab.click("Make these calls")
  expect tab.count(css(".call")) == 11 and tab.texts(css(".trial p")) == ["All 11 streets saved"]
}

test "with thirteen amber streets, the plan and its steps say that they're the best found" {
  set_time_limit(240s)
  tab = open_at(7, 45)
  hand_over(tab, "lark_rise", "Alder")
  hand_over(tab, "elm_grove", "Alder")
  scrub_to(tab, 12, 10)
  ask_for_advice(tab)
  expect headline(tab) == "Saves 13 of 13 at risk"
  expect tab.texts(css(".caveat")).map(words => words.contains("best found")) == [true, true]
  tab.click("Make these calls")
  expect tab.count(css(".call")) == 15 and tab.texts(css(".trial p")) == ["All 11 streets saved"]
}

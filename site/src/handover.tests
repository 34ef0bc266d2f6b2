import test_tabs { css, role, wait }
import ./helpers {
  board_picture, clock_on, hand_over, kilograms_on, open_at, pick, scrub_to, switch_to,
}

with test_tabs

// Every crew is at the depot by then, and Keep Street takes 9 + 18 + 29 minutes from there.
test "each crew says whether it could take a street" {
  set_time_limit(120s)
  tab = open_at(13, 30)
  tab.click("Keep Street")
  expect tab.texts(css(".situation"))
    == ["Amber: Alder is set to miss 69 bins, but a neighbor can still take them."]
  expect tab.texts(css(".answers p")) == [
    "Birch Not a neighbor of this street.",
    "Cedar Has room and time. Would finish 14:26, 4 min to spare.",
    "Damson Not a neighbor of this street.",
  ]
  expect tab.is_disabled("Hand over to Birch")

  scrub_to(tab, 13, 35)
  expect tab.has_text(css(".situation"), "Red: ")
  expect tab.texts(css(".answers .crew-cedar p"))
    == ["Cedar No time. Wouldn't reach the tip until 14:31."]
}

// Damson's own last load is 5,544 kg. Two streets of 2,130 kg fit on top of that, and a third
// doesn't.
test "a crew that's too full says so" {
  set_time_limit(120s)
  tab = open_at(12, 0, shift: :holiday)
  hand_over(tab, "dyers_lane", "Damson")
  hand_over(tab, "silver_street", "Damson")
  tab.click("Pick another street")
  tab.click(role(:button, "Tanner Row"))
  expect tab.has_text(css(".situation"), "Red: ")
  expect tab.has_text(css(".answers .crew-damson"), "No room.")
}

// Alder has no room for its own Well Street, whether or not it takes Lark Rise.
test "a crew that would still be a street short doesn't promise time to spare" {
  set_time_limit(120s)
  tab = open_at(8, 35, shift: :holiday)
  pick(tab, "lark_rise")
  expect tab.texts(css(".answers .crew-alder p"))
    == ["Alder Has room and time for it, but would still be 1 street short."]

  tab.click("Hand over to Alder")
  expect tab.has_text(css("#tried .strip.late.crew-alder"), "late, 1 street short")
}

test "a handover plays beside the recorded day, and leaves that as it was" {
  set_time_limit(120s)
  tab = open_at(15, 30)
  ending = board_picture(tab, "recorded")
  scrub_to(tab, 13, 30)
  before = board_picture(tab, "recorded")
  expect tab.count(css(".board")) == 1

  hand_over(tab, "keep_street", "Cedar")
  expect board_picture(tab, "recorded") == before
  expect tab.count(css("#tried [data-street=keep_street].status-on_course.crew-cedar")) == 1
  expect tab.texts(css(".feed .kind-handover")) == ["13:30 Keep Street handed to Cedar"]

  scrub_to(tab, 15, 30)
  expect board_picture(tab, "recorded") == ending
  expect tab.texts(css("#tried .tally li")) == ["43 collected", "0 on course", "0 amber", "10 red"]

  // That's 69 bins of 14 kg more than was recorded.
  expect kilograms_on(tab, "tried") == "47,796 kg collected = 3,598 aboard + 44,198 tipped"

  scrub_to(tab, 13, 29)
  expect board_picture(tab, "tried") == board_picture(tab, "recorded")
}

test "a double click makes one handover" {
  set_time_limit(120s)
  tab = open_at(12, 15)
  tab.click(role(:button, "Chapel Row"))
  tab.double_click("Hand over to Birch")
  expect tab.texts(css(".feed .kind-handover b")) == ["Chapel Row handed to Birch"]
}

test "a street can be found by name, and can't be handed over once it's collected" {
  set_time_limit(120s)
  tab = open_at(9, 0)
  tab.type("Find a street", "bail")
  tab.press("enter")
  expect tab.texts(css(".situation")) == ["Collected: 71 bins, 994 kg. Scrub back to hand it over."]
  expect tab.count(css(".answers")) == 0
}

test "picking a street pauses the replay" {
  set_time_limit(120s)
  tab = open_at(12, 15)
  tab.click("Play")
  tab.click("Weir Lane")
  paused_at = clock_on(tab)
  wait(1s)
  expect clock_on(tab) == paused_at
}

test "a handover belongs to its own shift" {
  set_time_limit(120s)
  tab = open_at(12, 15)
  hand_over(tab, "weir_lane", "Birch")
  switch_to(tab, :bridge)
  expect tab.count(css(".board")) == 1 and tab.count(css(".situation")) == 0
  switch_to(tab, :hose)
  expect tab.count(css(".board")) == 2
}

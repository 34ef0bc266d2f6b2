import test_tabs { BrowserTab, becomes_true, css, open_tab, role, wait }
import ./helpers { board_picture, clock_on, hand_over, open_at, scrub_to, switch_to }

with test_tabs

test "a minute looks the same whether it was played, skipped or rewound to" {
  set_time_limit(120s)
  tab = open_at(11, 50)
  tab.click("Play")
  expect becomes_true(10s, () => clock_on(tab) == "12:15")
  wait(50ms)
  tab.click("Pause")
  expect clock_on(tab) == "12:15"
  played = (tab.screen(), board_picture(tab, "recorded"))

  scrub_to(tab, 12, 0)
  expect board_picture(tab, "recorded") != played.1
  tab.click("Forward 15 minutes")
  expect (tab.screen(), board_picture(tab, "recorded")) == played

  scrub_to(tab, 15, 30)
  scrub_to(tab, 12, 16)
  tab.click("Back 1 minute")
  expect (tab.screen(), board_picture(tab, "recorded")) == played
}

fn wall_picture(tab: BrowserTab) -> (Text, List<Text>, List<Text>) {
  (tab.screen(), board_picture(tab, "recorded"), board_picture(tab, "tried"))
}

// One call comes before the minute, one is played through, and one is still to come.
test "with calls too, a minute looks the same whether it was played, skipped or rewound to" {
  set_time_limit(240s)
  tab = open_at(12, 45)
  as_recorded = board_picture(tab, "recorded")
  for (minute, street, crew) in [
    (15, "weir_lane", "Birch"), (35, "keep_street", "Cedar"), (55, "well_street", "Damson"),
  ] {
    scrub_to(tab, 12, minute)
    hand_over(tab, street, crew)
  }

  scrub_to(tab, 12, 30)
  tab.click("Play")
  expect becomes_true(10s, () => clock_on(tab) == "12:45")
  wait(50ms)
  tab.click("Pause")
  played = wall_picture(tab)
  expect clock_on(tab) == "12:45" and tab.count(css(".call")) == 3
  expect played.1 == as_recorded and played.2 != as_recorded

  scrub_to(tab, 6, 30)
  scrub_to(tab, 12, 30)
  tab.click("Forward 15 minutes")
  expect wall_picture(tab) == played

  scrub_to(tab, 15, 30)
  scrub_to(tab, 12, 46)
  tab.click("Back 1 minute")
  expect wall_picture(tab) == played
}

test "playing stops at the end of the day, and then starts from the morning" {
  set_time_limit(120s)
  tab = open_at(15, 20)
  tab.click("Play")
  wait(3s)
  expect clock_on(tab) == "15:30"
  tab.click("Play")
  wait(1080ms)
  expect clock_on(tab) == "06:38"
  tab.click("Fast")
  wait(1s)
  expect clock_on(tab) == "07:08"
}

test "scrubbing pauses the replay" {
  set_time_limit(120s)
  tab = open_at(9, 0)
  tab.click("Play")
  wait(1s)
  scrub_to(tab, 7, 0)
  wait(1s)
  expect clock_on(tab) == "07:00" and tab.is_visible("Play")
}

test "each shift has a tab, with its weekday and its trouble" {
  expect open_tab("/").texts(role(:tab)) == [
    "Monday Burst hose",
    "Tuesday Bridge strike",
    "Wednesday After the holiday",
    "Thursday Gale warning",
  ]
}

test "each shift keeps its own place, and changing shift pauses" {
  set_time_limit(120s)
  tab = open_at(9, 0)
  tab.click("Play")
  switch_to(tab, :bridge)
  wait(1s)
  expect clock_on(tab) == "15:30"
  switch_to(tab, :hose)
  wait(1s)
  expect clock_on(tab) == "09:00"
}

test "a truck glides within a minute, and a pause puts it back on the minute" {
  set_time_limit(120s)
  tab = open_at(6, 45)
  tab.click("Slow")
  tab.click("Play")
  wait(300ms)
  expect clock_on(tab) == "06:45"
  expect tab.attribute(css(".truck.crew-alder"), "transform") != "translate(125.0 270.0)"
  tab.click("Pause")
  expect tab.attribute(css(".truck.crew-alder"), "transform") == "translate(125.0 270.0)"
}

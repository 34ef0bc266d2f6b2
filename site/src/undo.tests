import test_tabs { css, role }
import ./helpers {
  await_review, board_picture, clock_on, hand_over, open_at, open_shift, scrub_to, switch_to,
}

with test_tabs

test "Undo brings back a call that was replaced, and goes back only one step" {
  tab = open_at(13, 30)
  expect tab.is_disabled("Undo")
  hand_over(tab, "keep_street", "Cedar")
  scrub_to(tab, 12, 10)
  tab.click("Hand over to Cedar")
  expect tab.texts(css(".call")) == ["12:10 Keep Street → Cedar"]

  scrub_to(tab, 14, 0)
  recorded = board_picture(tab, "recorded")
  tab.click("Undo")
  expect tab.texts(css(".call")) == ["13:30 Keep Street → Cedar"] and tab.is_disabled("Undo")
  expect clock_on(tab) == "14:00" and board_picture(tab, "recorded") == recorded
}

test "Undo brings back a call that was taken back or cleared" {
  tab = open_at(13, 30)
  hand_over(tab, "keep_street", "Cedar")
  tab.click(each("Take back Keep Street at 13:30", "Clear my calls"))
  expect tab.count(css(".board")) == 1
  tab.click("Undo")
  expect tab.texts(css(".call")) == ["13:30 Keep Street → Cedar"]
}

test "Undo takes back the whole rescue, and leaves the clock at its minute" {
  set_time_limit(120s)
  tab = open_shift(:gale)
  await_review(tab)
  tab.click("Try the rescue")
  expect tab.count(css(".call")) == 3
  tab.click("Undo")
  expect tab.count(css(".board")) == 1 and clock_on(tab) == "11:48"
}

test "each shift has its own Undo, and what it brings back outlasts a reload" {
  set_time_limit(120s)
  tab = open_at(13, 30)
  hand_over(tab, "keep_street", "Cedar")
  tab.click("Clear my calls")
  switch_to(tab, :bridge)
  expect tab.is_disabled("Undo")
  scrub_to(tab, 13, 0)
  hand_over(tab, "dyers_lane", "Birch")

  switch_to(tab, :hose)
  tab.click("Undo")
  tab.reload()
  expect tab.texts(css(".call")) == ["13:30 Keep Street → Cedar"] and tab.is_disabled("Undo")
  switch_to(tab, :bridge)
  expect tab.texts(css(".call")) == ["13:00 Dyers Lane → Birch"]
}

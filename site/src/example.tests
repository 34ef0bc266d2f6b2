// The example in README.md, a step at a time.
import test_tabs { becomes_true, css, open_tab }
import ./helpers { ask_for_advice, await_review, clock_on, tonnes_on }

with test_tabs

test "Monday goes as README.md shows, from when it was lost to comparing the boards" {
  set_time_limit(240s)
  tab = open_tab("/")
  await_review(tab)
  expect tab.is_visible("The day was lost at 12:43") and tab.count(css(".street.status-red")) == 11
  tab.click("Go to 12:43")
  expect tab.count(css(".street.status-amber")) == 11

  ask_for_advice(tab)
  expect tab.is_visible("Saves 11 of 11 at risk")
  expect tab.texts(css(".share h3")) == ["Birch", "Cedar", "Damson"]
  expect tab.texts(css(".steps li"))[..2] == ["11 until 12:43", "10 until 12:54"]

  tab.click("Make these calls")
  expect tab.count(css(".board")) == 2 and tab.is_visible("All 11 streets saved")

  tab.set_frame_rate(4)
  tab.click("Play both")
  expect becomes_true(30s, () => clock_on(tab) == "15:30")
  expect tab.texts(css("#recorded .tally b")) == ["42", "0", "0", "11"]
  expect tab.texts(css("#tried .tally b")) == ["53", "0", "0", "0"]
  expect tonnes_on(tab, "recorded").starts_with("46.8 t collected")
  expect tonnes_on(tab, "tried").starts_with("58.1 t collected")
}

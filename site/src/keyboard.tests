import test_tabs { css, open_tab, role }
import ./helpers { clock_on, open_at }

with test_tabs

test "the keys move the clock, and play and pause" {
  tab = open_tab("/")
  tab.press("home")
  tab.press("shift+right")
  tab.press("left")
  expect clock_on(tab) == "06:44"
  tab.press("p")
  expect tab.is_visible("Pause")
  tab.press("end")
  expect clock_on(tab) == "15:30" and tab.is_visible("Play")
}

test "a key that a control uses does only that control's job" {
  tab = open_at(9, 0)
  tab.press_in("Time of day", "right")
  expect clock_on(tab) == "09:01"
  tab.press_in("Find a street", "left")
  expect clock_on(tab) == "09:01"
  tab.press_in("Forward 15 minutes", "space")
  expect clock_on(tab) == "09:16" and tab.is_visible("Play")
  tab.press_in(role(:tab, "Monday Burst hose"), "right")
  expect clock_on(tab) == "15:30"
}

test "Escape closes the help first, and then the street" {
  tab = open_at(12, 15)
  tab.click("Keep Street")
  tab.click("Help")
  expect tab.count(role(:dialog)) == 1
  tab.press("escape")
  expect tab.count(role(:dialog)) == 0 and tab.count(css(".situation")) == 1
  tab.press("escape")
  expect tab.count(css(".situation")) == 0
}

test "the help explains the best calls, and lists their key" {
  tab = open_tab("/")
  tab.click("Help")
  expect tab.has_text(role(:dialog), "The cost of waiting.")
  expect tab.has_text(css(".shortcuts"), "Best calls")
}

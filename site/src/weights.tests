import test_tabs { BrowserTab, css, open_tab, role, wait }
import ./helpers { clock_on, hand_over, kilograms_on, open_at, scrub_to, switch_to, tonnes_on }

with test_tabs

fn cards(tab: BrowserTab) -> List<Text> { tab.texts(css(".exact")) }

test "Monday opens in tonnes, and the strips and the feed stay in kilograms" {
  tab = open_tab("/")
  expect tab.texts(css(".weights")) == ["46.8 t collected = 3.6 aboard + 43.2 tipped"]
  expect kilograms_on(tab, "recorded") == "46,830 kg collected = 3,598 aboard + 43,232 tipped"
  expect tab.texts(css(".crew-alder .load")) == ["3,598 kg"]
  expect tab.is_visible("Damson tipped 5,544 kg")
}

test "the first bins show as tenths, and 4,550 kg rounds up" {
  tab = open_at(6, 30)
  expect tonnes_on(tab, "recorded") == "0.0 t collected = 0.0 aboard + 0.0 tipped"
  scrub_to(tab, 6, 37)
  expect tonnes_on(tab, "recorded") == "0.1 t collected = 0.1 aboard + 0.0 tipped"
  expect kilograms_on(tab, "recorded") == "112 kg collected = 112 aboard + 0 tipped"
  scrub_to(tab, 7, 1)
  expect tonnes_on(tab, "recorded") == "4.6 t collected = 4.6 aboard + 0.0 tipped"
  expect kilograms_on(tab, "recorded") == "4,550 kg collected = 4,550 aboard + 0 tipped"
}

// Rounded one by one, these would read 33.3 = 5.4 + 27.8.
test "the line adds up at a minute when the nearest tenths don't" {
  tab = open_at(10, 40)
  expect kilograms_on(tab, "recorded") == "33,250 kg collected = 5,446 aboard + 27,804 tipped"
  expect tonnes_on(tab, "recorded") == "33.3 t collected = 5.5 aboard + 27.8 tipped"
}

test "Tab reaches the line and shows its kilograms, and each shift has its own weights" {
  set_time_limit(120s)
  tab = open_at(10, 0, shift: :bridge)
  expect tonnes_on(tab, "recorded") == "37.0 t collected = 37.0 aboard + 0.0 tipped"

  // The shift's panel is the one stop between Help and the line.
  tab.press_in("Help", "tab")
  tab.press("tab")
  wait(1s)
  expect tab.is_focused(css(".rounded"))
  expect cards(tab) == ["36,974 kg collected = 36,974 aboard + 0 tipped"]
  tab.press("tab")
  wait(1s)
  expect cards(tab).is_empty()

  scrub_to(tab, 15, 30)
  expect tonnes_on(tab, "recorded") == "53.9 t collected = 1.1 aboard + 52.8 tipped"
  switch_to(tab, :holiday)
  expect tonnes_on(tab, "recorded") == "68.4 t collected = 0.0 aboard + 68.4 tipped"
}

test "each board has its own tonnes and kilograms" {
  set_time_limit(120s)
  tab = open_at(12, 10)
  hand_over(tab, "keep_street", "Cedar")
  scrub_to(tab, 12, 50)
  expect tonnes_on(tab, "recorded") == "46.8 t collected = 3.6 aboard + 43.2 tipped"
  expect tonnes_on(tab, "tried") == "47.8 t collected = 9.8 aboard + 38.0 tipped"
  expect kilograms_on(tab, "recorded") == "46,830 kg collected = 3,598 aboard + 43,232 tipped"
  expect kilograms_on(tab, "tried") == "47,796 kg collected = 9,842 aboard + 37,954 tipped"
}

// Two crews lift 56 kg a minute each from 06:36, and the other two join them at 06:45.
test "the kilograms follow the clock while they show, whether she steps or plays" {
  tab = open_at(6, 37)
  tab.focus(css(".rounded"))
  wait(1s)
  tab.press("right")
  expect cards(tab) == ["224 kg collected = 224 aboard + 0 tipped"]

  tab.click("Play")
  tab.hover(css(".rounded"))
  wait(450ms)
  expect clock_on(tab) == "06:41" and cards(tab) == ["560 kg collected = 560 aboard + 0 tipped"]
  wait(250ms)
  expect clock_on(tab) == "06:43" and cards(tab) == ["784 kg collected = 784 aboard + 0 tipped"]
  expect tonnes_on(tab, "recorded") == "0.8 t collected = 0.8 aboard + 0.0 tipped"
}

test "the help says which unit is used where" {
  tab = open_tab("/")
  tab.click("Help")
  expect tab.has_text(role(:dialog), "The line at the top of each board is in tonnes")
  expect tab.has_text(role(:dialog), "Every other weight is in kilograms.")
}

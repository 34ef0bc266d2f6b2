// What the page tests share.
import test_tabs { BrowserTab, becomes_true, css, open_tab, role, wait }
import ./rules/clock { at }
import ./rules/shifts { Shift }
import ./rules/town { Crew }

pub fn scrub_to(tab: BrowserTab, hour: Int, minute: Int) {
  tab.type("Time of day", "{at(hour, minute)}")
}

pub fn switch_to(tab: BrowserTab, shift: Shift) {
  tab.click(role(:tab, "{shift.weekday} {shift.title}"))
}

// The page opens on Monday by itself.
pub fn open_shift(shift: Shift) -> BrowserTab {
  tab = open_tab("/")
  if shift != :hose { switch_to(tab, shift) }
  tab
}

pub fn open_at(hour: Int, minute: Int, shift: Shift = :hose) -> BrowserTab {
  tab = open_shift(shift)
  scrub_to(tab, hour, minute)
  tab
}

pub fn clock_on(tab: BrowserTab) -> Text { tab.texts(css(".clock")).join("") }

// A board's words and figures, with the place of each truck and the color of each street.
pub fn board_picture(tab: BrowserTab, id: Str) -> List<Text> {
  parts = [
    ".tally", ".weights", ".strips", ".street.status-on_course", ".street.status-amber",
    ".street.status-red",
  ]
  words = parts.map(part => tab.texts(css("#{id} {part}")).join(", "))
  trucks =
    Crew.all.filter_map(crew => tab.attribute(css("#{id} .truck.crew-{crew.name}"), "transform"))
  words + trucks + [kilograms_on(tab, id)]
}

pub fn tonnes_on(tab: BrowserTab, id: Str) -> Text { tab.texts(css("#{id} .rounded")).join("") }

// Points at a board's weights, reads what that shows, and points away again.
pub fn kilograms_on(tab: BrowserTab, id: Str) -> Text {
  tab.hover(css("#{id} .rounded"))
  wait(400ms)
  line = tab.texts(css(".exact")).join("")
  expect not line.is_empty()
  tab.hover(css("h1"))
  wait(400ms)
  line
}

// Clicks a street's name on one board's map.
pub fn pick(tab: BrowserTab, street: Str, board: Str = "recorded") {
  tab.click(css("#{board} [data-street={street}] text"))
}

pub fn hand_over(tab: BrowserTab, street: Str, crew: Str) {
  pick(tab, street)
  tab.click("Hand over to {crew}")
}

// The rescue and the last calls are worked out after a shift opens.
pub fn await_review(tab: BrowserTab) {
  expect becomes_true(30s, () => tab.is_visible("Try the rescue"))
}

// Waits for the plan, and for its steps if it has any.
pub fn await_advice(tab: BrowserTab) {
  expect becomes_true(60s, () => tab.count(css(".best :is(.steps, .reason)")) == 1)
}

pub fn ask_for_advice(tab: BrowserTab) {
  tab.click("Best calls")
  await_advice(tab)
}

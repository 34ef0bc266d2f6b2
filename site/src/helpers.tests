import test_tabs { BrowserTab, becomes_true, css, open_tab, role, wait }
import ./rules/clock { at }
import ./rules/town { Crew }

pub fn scrub_to(tab: BrowserTab, hour: Int, minute: Int) {
  tab.type("Time of day", "{at(hour, minute)}")
}

pub fn open_at(hour: Int, minute: Int) -> BrowserTab {
  tab = open_tab("/")
  scrub_to(tab, hour, minute)
  tab
}

pub fn clock_on(tab: BrowserTab) -> Text { tab.texts(css(".clock")).join("") }

// A board's words and figures, with the place of each truck and the color of each street.
pub fn board_picture(tab: BrowserTab, id: Str) -> List<Text> {
  parts = [
    ".tally", ".weights", ".strips", ".street.status-on_course", ".street.status-amber",
    ".street.status-red",
  ]
  words = parts.map(part => tab.texts(css("#{id} {part}")).join(", "))
  trucks =
    Crew.all.filter_map(crew => tab.attribute(css("#{id} .truck.crew-{crew.name}"), "transform"))
  words + trucks + [kilograms_on(tab, id)]
}

pub fn tonnes_on(tab: BrowserTab, id: Str) -> Text { tab.texts(css("#{id} .rounded")).join("") }

// Points at a board's weights, reads what that shows, and points away again.
pub fn kilograms_on(tab: BrowserTab, id: Str) -> Text {
  tab.hover(css("#{id} .rounded"))
  wait(400ms)
  line = tab.texts(css(".exact")).join("")
  expect not line.is_empty()
  tab.hover(css("h1"))
  wait(400ms)
  line
}

pub fn hand_over(tab: BrowserTab, street: Str, crew: Str) {
  tab.click(css("#recorded [data-street={street}] text"))
  tab.click("Hand over to {crew}")
}

// Opens a shift, and waits for its review.
pub fn open_reviewed(shift: Str) -> BrowserTab {
  tab = open_tab("/")
  tab.click(role(:tab, shift))
  expect becomes_true(30s, () => tab.is_visible("Try the rescue"))
  tab
}

// Waits for the plan, and for its steps if it has any.
pub fn await_advice(tab: BrowserTab) {
  expect becomes_true(60s, () => tab.count(css(".best :is(.steps, .reason)")) == 1)
}

pub fn ask_for_advice(tab: BrowserTab) {
  tab.click("Best calls")
  await_advice(tab)
}

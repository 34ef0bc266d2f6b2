import test_tabs { css, wait }
import ./helpers { open_at, open_reviewed }

with test_tabs

test "both versions fit the width of a phone, a laptop and a wall" {
  set_time_limit(120s)
  tab = open_reviewed("Monday Burst hose")
  tab.click("Try the rescue")
  for (width, height) in [(390, 800), (1024, 768), (1920, 1080)] {
    tab.resize(width, height)
    expect not tab.overflows_horizontally(css("html"))
    expect not tab.overflows_horizontally(css("#tried .strips"))
  }
}

test "on a phone, picking a street brings the crews' answers into view" {
  set_time_limit(120s)
  tab = open_at(12, 15)
  tab.resize(390, 800)
  tab.click(css("[data-street=weir_lane] text"))
  wait(1s)
  answers = tab.bounding_box(css(".answers"))
  expect answers.y >= 0.0 and answers.y + answers.height <= tab.bounding_box(css(".transport")).y
}

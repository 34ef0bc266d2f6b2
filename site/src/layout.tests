import json
import test_tabs { BoundingBox, BrowserTab, css, open_tab, role, wait }
import ./helpers {
  ask_for_advice, await_review, hand_over, open_at, open_shift, pick, scrub_to, tonnes_on,
}
import ./rules/clock { at }
import ./rules/controls { Notebook }
import ./rules/events { Call }
import ./rules/routes
import ./rules/shifts { Shift }
import ./rules/town { Crew, Street }

with test_tabs

fn is_inside(inner: BoundingBox, outer: BoundingBox) -> Bool {
  inner.x >= outer.x
    and inner.y >= outer.y
    and inner.x + inner.width <= outer.x + outer.width
    and inner.y + inner.height <= outer.y + outer.height
}

fn overlap(one: BoundingBox, other: BoundingBox) -> Bool {
  across = min(one.x + one.width, other.x + other.width) - max(one.x, other.x)
  down = min(one.y + one.height, other.y + other.height) - max(one.y, other.y)
  across > 1.0 and down > 1.0
}

test "both versions fit the width of a phone, a laptop and a wall" {
  set_time_limit(120s)
  tab = open_shift(:hose)
  await_review(tab)
  tab.click("Try the rescue")
  for (width, height) in [(390, 800), (1024, 768), (1920, 1080)] {
    tab.resize(width, height)
    expect not tab.overflows_horizontally(css("html"))
    expect not tab.overflows_horizontally(css("#tried .strips"))
  }
}

test "on a phone, picking a street brings the crews' answers into view" {
  set_time_limit(120s)
  tab = open_at(12, 15)
  tab.resize(390, 800)
  pick(tab, "weir_lane")
  wait(1s)
  answers = tab.bounding_box(css(".answers"))
  expect answers.y >= 0.0 and answers.y + answers.height <= tab.bounding_box(css(".transport")).y
}

test "the strips label noon, clear of the closing time even when that's 13:00" {
  set_time_limit(120s)
  tab = open_at(7, 0, shift: :gale)
  hand_over(tab, "weir_lane", "Birch")
  for (minute, closing) in [(14, "14:30"), (15, "13:00")] {
    scrub_to(tab, 12, minute)
    expect tab.texts(css("#tried .axis > *")) == ["08:00", "10:00", "12:00", "Tip closes {closing}"]
    for (width, height) in [(390, 800), (1024, 768), (1366, 768)] {
      tab.resize(width, height)
      noon = tab.bounding_box(css("#tried .axis span", text: "12:00"))
      expect noon.x + noon.width < tab.bounding_box(css("#tried .axis strong")).x
    }
  }

  // Noon is 330 minutes along a strip of 630.
  expect tab.attribute(css("#tried .axis span", text: "12:00"), "style") == "left: 52.38%;"
}

test "on a laptop, Monday's whole plan and its first step show beside the map" {
  set_time_limit(240s)
  tab = open_at(12, 10)
  tab.resize(1366, 768)
  for (hour, minute) in [(12, 10), (13, 19)] {
    // Picking a street can scroll the column away from the advice.
    scrub_to(tab, hour, minute)
    pick(tab, "weir_lane")
    ask_for_advice(tab)
    column = tab.bounding_box(css("aside"))
    for part in [".best .headline", ".steps li:first-child", "#recorded .map"] {
      box = tab.bounding_box(css(part))
      expect box.y >= column.y and box.y + box.height <= min(column.y + column.height, 768.0)
    }

    expect not tab.overflows_horizontally(css("aside"))
  }

  tab.resize(390, 800)
  expect not tab.overflows_horizontally(css("html"))
}

test "the kilograms show on the screen, clear of the tonnes, on a phone and on a wall" {
  set_time_limit(120s)
  tab = open_tab("/")
  for (width, height) in [(390, 800), (1920, 1080)] {
    tab.resize(width, height)
    tab.hover(css(".rounded"))
    wait(1s)
    (line, card) = (tab.bounding_box(css(".rounded")), tab.bounding_box(css(".exact")))
    expect card.x >= 0.0 and card.x + card.width <= F64(width)
    expect card.y >= line.y + line.height and card.y + card.height <= F64(height)
  }
}

test "Monday's eleven calls all show on a wall, and their count and buttons on a laptop" {
  set_time_limit(240s)
  tab = open_at(12, 10)
  tab.resize(1920, 1080)
  ask_for_advice(tab)
  tab.click("Make these calls")
  expect tab.texts(css(".call-count")) == ["11 calls"] and tab.count(css(".call")) == 11

  // A browser's own bars can leave only 920 of the display's 1,080.
  for (width, height) in [(1920, 1080), (1920, 920), (1366, 768)] {
    tab.resize(width, height)
    column = tab.bounding_box(css("aside"))
    expect column.y >= 0.0 and column.y + column.height <= F64(height)
    for part in [css(".call-count"), css(".calls"), "Play both", "Clear my calls"] {
      expect is_inside(tab.bounding_box(part), column)
    }

    if width == 1920 {
      list = tab.bounding_box(css(".calls"))
      expect is_inside(tab.bounding_box(css(".calls li:first-child")), list)
      expect is_inside(tab.bounding_box(css(".calls li:last-child")), list)
    }
  }

  scrub_to(tab, 15, 30)
  expect tonnes_on(tab, "tried") == "58.1 t collected = 3.6 aboard + 54.5 tipped"
}

// The axis runs from 06:30 to 17:00.
fn expect_strips_on_the_axis(tab: BrowserTab, board: Str, now: Int, closing: Int) {
  (frame, axis) = (tab.bounding_box(css("#{board}")), tab.bounding_box(css("#{board} .axis")))
  charts = tab.bounding_boxes(css("#{board} .chart"))
  expect charts.size == 4 and charts.all(chart => is_inside(chart, frame))
  for (line, minute) in [("now", now), ("closing", closing)] {
    x = axis.x + axis.width * F64(minute - at(6, 30)) / 630.0
    lines = tab.bounding_boxes(css("#{board} .chart .{line}"))
    expect lines.size == 4 and lines.all(box => (box.x + box.width / 2.0 - x).abs() < 0.5)
  }
}

// No words run out of their own box or the board, or into other words or a chart.
fn expect_whole_words(tab: BrowserTab, board: Str) {
  for crew in Crew.all {
    for part in ["h3", ".doing", ".load", ".prospect"] {
      expect not tab.overflows_horizontally(css("#{board} .strip.crew-{crew.name} {part}"))
    }
  }

  frame = tab.bounding_box(css("#{board}"))
  boxes = tab.bounding_boxes(css("#{board} .strip > *"))
  for index, box in boxes {
    expect is_inside(box, frame) and not boxes[..index].any(other => overlap(box, other))
  }
}

test "at 1024 by 768, a late crew's strip is in line with the others, and can be read" {
  set_time_limit(120s)
  (shift, hour, minute, closing) = each(
    (Shift.bridge, 12, 30, at(14, 30)),
    (Shift.hose, 11, 0, at(14, 30)),
    (Shift.gale, 12, 30, at(13, 0)),
  )
  tab = open_shift(shift)
  await_review(tab)
  tab.resize(1024, 768)
  tab.click("Try the rescue")
  scrub_to(tab, hour, minute)
  for board in ["recorded", "tried"] {
    expect_strips_on_the_axis(tab, board, at(hour, minute), closing)
    expect_whole_words(tab, board)
    if shift == :bridge {
      expect tab.texts(css("#{board} .strip.crew-cedar :is(.doing, .prospect > *)"))
        == ["Stopped until 13:45", "Finish 16:06", "1h 36m late, 4 streets short"]
      expect tab.texts(css("#{board} .strip.crew-birch .doing")) == ["Driving to the depot"]
    }
  }
}

// Cedar is handed every street that it can take, which gives a strip about its longest words.
fn open_with_cedar_overworked() -> BrowserTab {
  streets = Street.all.filter(street => routes.is_neighbor(:cedar, street))
  var notebook = Notebook {}
  notebook.calls[:hose] = streets.map(street => Call { at: at(6, 30), street, crew: :cedar })
  tab = open_tab("/")
  tab.store(:tab, "calls", json.encode(notebook))
  tab.reload()
  scrub_to(tab, 11, 30)
  expect tab.texts(css("#tried .strip.crew-cedar :is(.doing, .prospect > *)"))
    == ["Lifting on Herons Reach", "Finish 03:16", "12h 46m late, 26 streets short"]
  tab
}

test "from a phone to a wall, the strips share their board's axis and lose no words" {
  set_time_limit(600s)
  boards = each(["recorded", "tried"][..], ["recorded"][..])
  tab = open_with_cedar_overworked()
  if boards.size == 1 { tab.click("Clear my calls") }
  for width in [
    320, 390, 480, 520, 540, 620, 768, 820, 999, 1000, 1024, 1100, 1180, 1280, 1352, 1366, 1440,
    1600, 1920, 2060, 2560, 3840,
  ] {
    tab.resize(width, max(width * 9 / 16, 768))
    for board in boards {
      expect_strips_on_the_axis(tab, board, at(11, 30), at(14, 30))
      expect_whole_words(tab, board)
    }
  }
}

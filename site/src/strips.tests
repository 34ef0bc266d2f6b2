import test_tabs { css, role }
import ./helpers { await_review, hand_over, open_at, open_shift, scrub_to }

with test_tabs

// On a quiet day Alder would finish at 12:39. It stops at 07:41, and each estimate adds its delay.
test "the projected finish slips with each estimate, and no sooner" {
  tab = open_at(7, 40)
  prospect = css(".strip.crew-alder .prospect > *")
  expect tab.texts(prospect) == ["Finish 12:39", "1h 51m to spare"]
  scrub_to(tab, 7, 41)
  expect tab.texts(prospect) == ["Finish 13:28", "1h 02m to spare"]
  scrub_to(tab, 8, 26)
  expect tab.texts(prospect) == ["Finish 14:48", "18 min late, 1 street short"]
  expect tab.texts(css(".strip.late .doing")) == ["Stopped until 09:50"]

  // 14:48 is 498 minutes along a strip of 630.
  expect tab.attribute(css(".strip.crew-alder .finish"), "style") == "left: 79.04%;"
  scrub_to(tab, 12, 10)
  expect tab.texts(prospect) == ["Won't finish", "11 streets short"]
  scrub_to(tab, 14, 31)
  expect tab.texts(prospect) == ["Didn't finish", "11 streets short"]
  expect tab.texts(css(".strip.crew-cedar .prospect > *")) == ["Finished 12:17", "2h 13m to spare"]
}

test "each strip shows its own truck's work and load" {
  tab = open_at(6, 50)
  expect tab.texts(css(".strip .doing")) == [
    "Lifting on Bailey Road",
    "Lifting on Mill Lane",
    "Lifting on Sheep Street",
    "Lifting on Quay Street",
  ]
  expect tab.texts(css(".strip .load")) == ["784 kg", "280 kg", "784 kg", "280 kg"]
  expect tab.attribute(css(".crew-alder .so-far"), "points") == "390,100 393,100 396,100 410,93"

  // It will have 994 kg at 06:54, and 2,044 kg at 07:13.
  projected = tab.attribute(css(".crew-alder .projected"), "points") else ""
  expect projected.starts_with("410,93 414,91 433,80 ")
}

test "a crew isn't said to be driving to a street that has been handed to another" {
  tab = open_at(6, 32)
  hand_over(tab, "mill_lane", "Damson")
  expect tab.texts(css(".strip.crew-birch .doing"))
    == ["Driving to Mill Lane", "Driving to a junction"]
}

test "a crew pulls out of a street that's taken from it half done, and goes on to its next" {
  tab = open_at(6, 45)
  hand_over(tab, "bailey_road", "Cedar")
  for minute in 45..=48 {
    scrub_to(tab, 6, minute)
    expect tab.texts(css("#tried .strip.crew-alder .doing"))
      == [if minute < 48 { "Pulling out" } else { "Lifting on Moat Lane" }]
  }
}

test "a broken-down truck with no streets left still has a load that's not tipped" {
  set_time_limit(120s)
  words = css("#tried .strip.crew-alder :is(.doing, .load, .prospect > *)")
  tab = open_shift(:hose)
  await_review(tab)
  tab.click("Try the rescue")
  scrub_to(tab, 12, 44)
  expect tab.texts(words) == ["Out for the day", "3,598 kg", "Won't finish", "load not tipped"]
  scrub_to(tab, 15, 30)
  expect tab.texts(words) == ["Out for the day", "3,598 kg", "Didn't finish", "load not tipped"]
}

// Cedar's tickets are at 09:55 and 12:27, each after 22 minutes of driving and 10 of unloading.
test "trips to unload are drawn where they happen, whether past or projected" {
  // At 10:00 there's a queue of 8 minutes, and nobody knows yet that it will clear.
  (hour, width) = each((7, 5.07), (10, 6.34), (15, 5.07))
  tab = open_at(hour, 0)
  trips = ".crew-cedar .band-trip"
  expect tab.count(css(trips)) == 2
  expect tab.attribute(css("{trips}:nth-child(1)"), "style") == "left: 27.46%; width: 5.07%;"
  expect tab.attribute(css("{trips}:nth-child(2)"), "style") == "left: 51.58%; width: {width}%;"
}

test "an early closing shows only once it has been announced" {
  tab = open_at(12, 14, shift: :gale)
  expect tab.is_visible("Tip closes 14:30")
  scrub_to(tab, 12, 15)
  expect tab.is_visible("Tip closes 13:00")
  expect tab.attribute(css(".crew-damson .closing"), "x1") == "780"
}

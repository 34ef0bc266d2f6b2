import test_tabs { BrowserTab, becomes_true, css, open_tab, role, wait }
import ./helpers { clock_on, hand_over, open_at, open_shift, pick, scrub_to, switch_to }
import ./rules/town { Street }

with test_tabs

fn words(tab: BrowserTab, strip: Str) -> List<Text> { tab.texts(css("{strip} .prospect > *")) }

fn mark(tab: BrowserTab, strip: Str) -> Text? {
  finish = css("{strip} .finish")
  if tab.count(finish) == 0 { none } else { tab.attribute(finish, "style") }
}

fn dotted_line(tab: BrowserTab, strip: Str) -> Text {
  tab.attribute(css("{strip} .projected"), "points") else panic("a line has points")
}

// From the depot, it takes 65 minutes to get Falcon Way's 1,134 kg to the tip.
test "a late finish slips a minute for each minute that its crew stays at the depot" {
  set_time_limit(120s)
  birch = "#tried .strip.crew-birch"
  tab = open_at(13, 26)
  hand_over(tab, "falcon_way", "Birch")
  expect words(tab, birch) == ["Finish 14:31", "1 min late, 1 street short"]

  scrub_to(tab, 13, 27)
  expect words(tab, birch) == ["Finish 14:32", "2 min late, 1 street short"]

  // 14:32 is minute 872 of the day, and 482 minutes along a strip of 630.
  expect mark(tab, birch) == "left: 76.5%;"
  expect dotted_line(tab, birch).contains(" 872,89 882,89 882,100 ")

  scrub_to(tab, 14, 0)
  expect words(tab, birch) == ["Finish 15:05", "35 min late, 1 street short"]
  expect tab.texts(css("{birch} .doing")) == ["At the depot"]
  expect tab.texts(css(".trial p")) == ["Still 11 missed"]
}

test "a late finish doesn't leap when its crew gets home" {
  set_time_limit(120s)
  tab = open_shift(:holiday)
  for (minute, finish) in [(5, "14:57"), (6, "14:58"), (20, "15:12"), (30, "15:22")] {
    scrub_to(tab, 14, minute)
    expect words(tab, ".strip.crew-alder")[0] == "Finish {finish}"
  }

  switch_to(tab, :bridge)
  scrub_to(tab, 14, 12)
  expect words(tab, ".strip.crew-cedar") == ["Finish 16:22", "1h 52m late, 4 streets short"]
  scrub_to(tab, 14, 13)
  expect words(tab, ".strip.crew-cedar") == ["Finish 16:23", "1h 53m late, 4 streets short"]
}

test "after closing, the mark and the dotted line go on" {
  alder = ".strip.crew-alder"
  tab = open_at(14, 32, shift: :holiday)
  expect words(tab, alder) == ["Didn't finish", "1 street short"]

  // Well Street's 1,400 kg would reach the gate at 15:24, and be tipped 55 minutes later.
  expect mark(tab, alder) == "left: 84.76%;"
  expect dotted_line(tab, alder).contains(" 924,86 979,86 979,100 ")
}

test "a truck that's out for the day has no late finish" {
  tab = open_at(13, 27)
  expect words(tab, ".strip.crew-alder") == ["Won't finish", "11 streets short"]
  expect mark(tab, ".strip.crew-alder") is none
  expect dotted_line(tab, ".strip.crew-alder") == "807,65 1440,65"
}

// Alder is empty, and one trip would do for both Dyers Lane and its own last street.
test "after closing, a crew that has room for a street says that it has no time" {
  tab = open_at(14, 32, shift: :holiday)
  pick(tab, "dyers_lane")
  expect tab.texts(css(".answers .crew-alder p"))
    == ["Alder No time. Wouldn't reach the tip until 15:57."]
}

test "a late finish looks the same whether it was played, skipped or rewound to" {
  set_time_limit(120s)
  alder = ".strip.crew-alder"
  tab = open_at(14, 0, shift: :holiday)
  tab.click("Play")
  expect becomes_true(10s, () => clock_on(tab) == "14:20")
  wait(50ms)
  tab.click("Pause")
  played = (words(tab, alder), mark(tab, alder), dotted_line(tab, alder))
  expect played.0 == ["Finish 15:12", "42 min late, 1 street short"]

  scrub_to(tab, 14, 5)
  tab.click("Forward 15 minutes")
  expect (words(tab, alder), mark(tab, alder), dotted_line(tab, alder)) == played

  scrub_to(tab, 14, 35)
  tab.click("Back 15 minutes")
  expect (words(tab, alder), mark(tab, alder), dotted_line(tab, alder)) == played
}

test "a late finish goes on past midnight" {
  set_time_limit(240s)
  cedar = "#tried .strip.crew-cedar"
  tab = open_at(6, 30, shift: :holiday)
  for street in Street.all[..11] { hand_over(tab, street.name, "Cedar") }

  scrub_to(tab, 12, 0)
  expect words(tab, cedar) == ["Finish 00:35", "10h 05m late, 11 streets short"]
  expect mark(tab, cedar) == "left: 100%;"
}

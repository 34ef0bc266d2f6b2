// What a crew answers, and how the day ends, once it has handed streets to put in order.
import test_tabs { BrowserTab, css, open_tab, role }
import ./helpers { hand_over, open_at, pick, scrub_to }

with test_tabs

fn answer_for(tab: BrowserTab, street: Str, crew: Str) -> Text {
  pick(tab, street)
  tab.texts(css(".answers .crew-{crew} p")).join("")
}

fn ending_on(tab: BrowserTab) -> Text { tab.texts(css(".trial .headline")).join("") }

test "Keep Street stays amber while Cedar could do it between its other two streets" {
  set_time_limit(120s)
  tab = open_at(12, 35)
  hand_over(tab, "archer_row", "Cedar")
  hand_over(tab, "weir_lane", "Cedar")
  for minute in 43..=51 {
    scrub_to(tab, 12, minute)
    expect answer_for(tab, "keep_street", "cedar")
      == "Cedar Has room and time. Would finish 14:24, 6 min to spare."
    expect tab.count(css("#tried [data-street=keep_street].status-amber")) == 1
  }

  scrub_to(tab, 12, 44)
  tab.click("Hand over to Cedar")
  expect ending_on(tab) == "8 missed, not 11"
}

test "Cedar has time for three streets at 12:54, whichever it's handed first" {
  set_time_limit(240s)
  streets = ["archer_row", "keep_street", "well_street"]
  (first, second, third) = each((0, 1, 2), (0, 2, 1), (1, 0, 2), (1, 2, 0), (2, 0, 1), (2, 1, 0))
  tab = open_at(12, 54)
  hand_over(tab, streets[first], "Cedar")
  hand_over(tab, streets[second], "Cedar")
  expect answer_for(tab, streets[third], "cedar")
    == "Cedar Has room and time. Would finish 14:26, 4 min to spare."
  tab.click("Hand over to Cedar")
  expect ending_on(tab) == "8 missed, not 11"
}

test "Birch has time for a fifth street at 12:10" {
  set_time_limit(120s)
  tab = open_at(12, 10)
  for street in ["friars_walk", "abbey_road", "tower_hill", "falcon_way"] {
    hand_over(tab, street, "Birch")
  }

  expect answer_for(tab, "chapel_row", "birch")
    == "Birch Has room and time. Would finish 14:22, 8 min to spare."
  tab.click("Hand over to Birch")
  expect ending_on(tab) == "6 missed, not 11"
}

// Town Bridge is known to be shut for the day from 10:24, and Iron Bridge from 10:55.
test "Cedar doesn't go the long way round the shut bridges for Rye Close" {
  set_time_limit(120s)
  tab = open_at(10, 55, shift: :bridge)
  for (hour, minute) in [(10, 55), (10, 59), (11, 0)] {
    scrub_to(tab, hour, minute)
    expect answer_for(tab, "rye_close", "cedar")
      == "Cedar Has room and time. Would finish 13:57, 33 min to spare."
  }

  scrub_to(tab, 9, 54)
  hand_over(tab, "chapel_row", "Cedar")
  for minute in 11..=15 {
    scrub_to(tab, 11, minute)
    expect answer_for(tab, "rye_close", "cedar")
      == "Cedar Has room and time. Would finish 14:12, 18 min to spare."
  }
}

test "Birch doesn't go the long way round the shut bridges for a third street" {
  set_time_limit(120s)
  tab = open_at(9, 49, shift: :bridge)
  hand_over(tab, "gas_street", "Birch")
  hand_over(tab, "weir_lane", "Birch")
  scrub_to(tab, 11, 23)
  expect answer_for(tab, "silver_street", "birch")
    == "Birch Has room and time. Would finish 14:16, 14 min to spare."
}

// Iron Bridge is shut for the day at 10:55.
test "a crew keeps its order when a lane is shut later, though another would then be quicker" {
  set_time_limit(120s)
  finish = css("#tried .strip.crew-alder .prospect b")
  tab = open_at(10, 40, shift: :bridge)
  hand_over(tab, "fish_street", "Alder")
  for (hour, minute, words) in [
    (10, 54, "Finish 13:19"), (10, 55, "Finish 13:34"), (11, 30, "Finish 13:34"),
  ] {
    scrub_to(tab, hour, minute)
    expect tab.texts(finish) == [words]
  }

  tab.click("Clear my calls")
  scrub_to(tab, 10, 55)
  hand_over(tab, "fish_street", "Alder")
  expect tab.texts(finish) == ["Finish 13:31"]
}

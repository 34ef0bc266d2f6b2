import test_tabs { css, open_tab }
import ./helpers { hand_over, kilograms_on, open_at, scrub_to }

with test_tabs

test "the page opens on Monday's eleven missed streets" {
  tab = open_tab("/")
  expect tab.texts(css(".tally li")) == ["42 collected", "0 on course", "0 amber", "11 red"]
  expect tab.texts(css(".street.status-red text")) == [
    "Keep St", "Archer Row", "Friars Walk", "Abbey Rd", "Tower Hill", "Beacon Rise",
    "Falcon Way", "Weir Ln", "Herons Reach", "Chapel Row", "Well St",
  ]
}

test "a street turns amber when the news comes, and red when no neighbor has time" {
  tab = open_at(12, 9)
  expect tab.count(css("[data-street=keep_street].status-on_course")) == 1
  scrub_to(tab, 12, 10)
  expect tab.count(css("[data-street=keep_street].status-amber")) == 1
  scrub_to(tab, 13, 35)
  expect tab.count(css("[data-street=keep_street].status-red")) == 1
}

// By 06:45, Alder and Cedar have each been lifting 4 bins of 14 kg a minute for 9 minutes. That's
// half of Bailey Road's 18, and it runs from x = 180 to x = 70.
test "the weights add up, and a truck is drawn as far along as it has worked" {
  tab = open_at(6, 45)
  expect kilograms_on(tab, "recorded") == "1,008 kg collected = 1,008 aboard + 0 tipped"
  expect tab.attribute(css(".truck.crew-alder"), "transform") == "translate(125.0 270.0)"
  expect tab.attribute(css("[data-street=bailey_road] .full"), "x2") == "70"

  // 36 of its 71 bins are empty.
  start = tab.attribute(css("[data-street=bailey_road] .full"), "x1") else ""
  expect start.starts_with("124.2")

  // Alder is stuck with 257 bins aboard, and the other three rounds have 3,088.
  scrub_to(tab, 15, 30)
  expect kilograms_on(tab, "recorded") == "46,830 kg collected = 3,598 aboard + 43,232 tipped"
}

// Keep Street runs from y = 50 to y = 160, and Alder lifted the first 12 of its 81 bins. Cedar
// comes from the other end at 13:39, and has lifted 20 more by 13:44.
test "bins that have been emptied stay empty, when a second crew starts from the other end" {
  tab = open_at(13, 30)
  hand_over(tab, "keep_street", "Cedar")
  scrub_to(tab, 13, 44)
  full = css("#tried [data-street=keep_street] .full")
  ends = ["y1", "y2"].filter_map(name => tab.attribute(full, name)?.to_float())
  expect ends.map(y => y.to_fixed(0)).sorted() == ["133", "66"]
}

test "a blocked lane and a breakdown are marked for as long as they last" {
  tab = open_at(7, 11)
  expect tab.count(css(".barrier, .broken")) == 0
  scrub_to(tab, 8, 19)
  expect tab.attribute(css(".barrier"), "aria-label") == "Clover Road is blocked"
  expect tab.count(css(".truck.crew-alder .broken")) == 1
  scrub_to(tab, 8, 20)
  expect tab.count(css(".barrier")) == 0
}

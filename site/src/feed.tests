import test_tabs { css }
import ./helpers { clock_on, hand_over, open_at, scrub_to }

with test_tabs

test "the feed starts empty, and reports each street as it's finished" {
  tab = open_at(6, 52)
  expect tab.is_visible("Nothing has come over the radio yet.")
  scrub_to(tab, 6, 54)
  expect tab.texts(css(".feed li")) == [
    "06:54 Alder cleared Bailey Road 71 bins lifted, 994 kg",
    "06:53 Cedar cleared Sheep Street 66 bins lifted, 924 kg",
  ]
}

test "without the lifts, it has just the news and tickets so far" {
  tab = open_at(9, 55)
  tab.click("Bin lifts")
  expect tab.texts(css(".feed li b")) == [
    "Cedar tipped 9,142 kg",
    "Queue of 8 min at the tip",
    "Alder broken down until 11:00",
    "Alder broken down until 09:50",
    "Clover Road is open again",
    "Alder broken down until 08:30",
    "Clover Road blocked until 08:20",
  ]
}

test "an entry takes the replay to its minute" {
  tab = open_at(12, 0)
  tab.click(css(".feed .kind-blockage button"))
  expect clock_on(tab) == "07:12"
}

// Alder had lifted 12 of Keep Street's 81 bins when it broke down.
test "a crew that finishes another's street is credited with just its own lifts" {
  tab = open_at(13, 30)
  hand_over(tab, "keep_street", "Cedar")
  scrub_to(tab, 13, 57)
  expect tab.texts(css(".feed li"))[0] == "13:57 Cedar cleared Keep Street 69 bins lifted, 966 kg"
}

import test_tabs { BrowserTab, css }
import ./helpers { clock_on, hand_over, open_at, scrub_to }

with test_tabs

test "the feed starts empty, and reports each street as it's finished" {
  tab = open_at(6, 52)
  expect tab.is_visible("Nothing has come over the radio yet.")
  scrub_to(tab, 6, 54)
  expect tab.texts(css(".feed li")) == [
    "06:54 Alder cleared Bailey Road 71 bins lifted, 994 kg",
    "06:53 Cedar cleared Sheep Street 66 bins lifted, 924 kg",
  ]
}

test "without the lifts, the feed has just the news and tickets so far" {
  tab = open_at(9, 55)
  tab.click("Bin lifts")
  expect tab.texts(css(".feed li b")) == [
    "Cedar tipped 9,142 kg",
    "Queue of 8 min at the tip",
    "Alder broken down until 11:00",
    "Alder broken down until 09:50",
    "Clover Road is open again",
    "Alder broken down until 08:30",
    "Clover Road blocked until 08:20",
  ]
}

// The entries that have some words in their titles, each with its time. The newest comes first.
fn entries_with(tab: BrowserTab, words: Str) -> List<Text> {
  entries = tab.texts(css(".feed li :is(time, b)")).chunks(2).map(parts => parts.join(" "))
  entries.filter(entry => entry.contains(words))
}

test "Wednesday's feed reports heavy bins, a repair and the tip's closing, each at its minute" {
  tab = open_at(15, 30, shift: :holiday)
  expect entries_with(tab, "28 kg in") == ["06:55 Bins weigh 28 kg in Old Town"]
  expect entries_with(tab, "moving again") == ["11:00 Cedar is moving again"]
  expect entries_with(tab, "The tip") == ["14:30 The tip has closed"]
}

test "Thursday's feed announces the early closing, and has the tip close only then" {
  tab = open_at(15, 30, shift: :gale)
  expect entries_with(tab, "The tip")
    == ["13:00 The tip has closed", "12:15 The tip will close at 13:00"]
}

test "an entry in the feed takes the replay to its minute" {
  tab = open_at(12, 0)
  tab.click(css(".feed .kind-blockage button"))
  expect clock_on(tab) == "07:12"
}

// Alder had lifted 12 of Keep Street's 81 bins when it broke down.
test "a crew that finishes another's street is credited with just its own lifts" {
  tab = open_at(13, 30)
  hand_over(tab, "keep_street", "Cedar")
  scrub_to(tab, 13, 57)
  expect tab.texts(css(".feed li"))[0] == "13:57 Cedar cleared Keep Street 69 bins lifted, 966 kg"
}

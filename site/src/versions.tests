// The list of streets and a street's card say which version they're about.
import test_tabs { BrowserTab, css }
import ./display/streets { short_name }
import ./helpers { await_review, hand_over, open_at, open_shift, pick, scrub_to }
import ./rules/town { Street }

with test_tabs

fn headings(tab: BrowserTab) -> List<Text> { tab.texts(css("#streets :is(h2, h3)")) }

fn as_recorded(tab: BrowserTab) -> List<Text> { tab.texts(css("#streets .as-recorded")) }

test "after Monday's rescue, a street that's red as recorded doesn't just say Collected" {
  set_time_limit(120s)
  tab = open_shift(:hose)
  await_review(tab)
  tab.click("Try the rescue")
  scrub_to(tab, 15, 30)
  expect headings(tab) == ["Your version", "Missed"]
  for board in ["recorded", "tried"] {
    pick(tab, "keep_street", board)
    expect headings(tab) == ["Your version", "Keep Street at 15:30"]
    expect tab.has_text(css(".situation"), "Collected: 81 bins, 1,134 kg")
    expect as_recorded(tab) == ["As recorded: red"]
    pick(tab, "bailey_road", board)
    expect headings(tab) == ["Your version", "Bailey Road at 15:30"] and as_recorded(tab).is_empty()
  }

  scrub_to(tab, 13, 0)
  expect as_recorded(tab).is_empty()
  pick(tab, "keep_street")
  expect tab.has_text(css(".situation"), "On course") and as_recorded(tab) == ["As recorded: amber"]

  tab.click("Clear my calls")
  expect headings(tab) == ["Keep Street at 13:00"] and as_recorded(tab).is_empty()
  tab.click("Close Keep Street")
  expect headings(tab) == ["At risk at 13:00"]
}

// Damson starts Fish Street before the news that Old Town's bins are heavy.
test "a call can change what a street weighs, and its card then adds no As recorded" {
  set_time_limit(120s)
  tab = open_at(15, 30, shift: :holiday)
  pick(tab, "fish_street")
  expect tab.has_text(css(".situation"), "Collected: 88 bins, 2,640 kg.")

  scrub_to(tab, 6, 30)
  hand_over(tab, "fish_street", "Damson")
  scrub_to(tab, 15, 30)
  expect tab.has_text(css(".situation"), "Collected: 88 bins, 1,232 kg.")
  expect as_recorded(tab).is_empty()
}

// How each street stands on one board's map, in the words of that board's tally.
fn standings_on(tab: BrowserTab, board: Str) -> Map<Text, Text> {
  var standings = Map<Text, Text>()
  for words in ["collected", "on course", "amber", "red"] {
    for name in tab.texts(css("#{board} .street.status-{words.replace(" ", "_")} text")) {
      standings[name] = words
    }
  }

  standings
}

// One call costs a street and the other saves one, so the boards differ in both directions. At
// each minute this picks a street of every kind that the two maps show.
test "a card gives the recorded map's color just when her map has another" {
  set_time_limit(240s)
  tab = open_at(8, 0)
  hand_over(tab, "silver_street", "Alder")
  scrub_to(tab, 13, 30)
  hand_over(tab, "keep_street", "Cedar")

  var said = Set<Text>()
  for (hour, minute) in [(7, 59), (11, 0), (12, 15), (13, 31), (13, 40), (15, 30)] {
    scrub_to(tab, hour, minute)
    (recorded, tried) = (standings_on(tab, "recorded"), standings_on(tab, "tried"))
    var kinds = Set<(Text, Text)>()
    for street in Street.all {
      (was, now) = (recorded[short_name(street)], tried[short_name(street)])
      if not kinds.add((was, now)) { continue }
      pick(tab, street.name)
      expect headings(tab).first() == "Your version"
      expect as_recorded(tab).join("") == if was == now { "" } else { "As recorded: {was}" }
      if was != now { _ = said.add(was) }
    }
  }

  expect said.size == 4
}

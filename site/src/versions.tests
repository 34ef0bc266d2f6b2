// The list of streets and a street's card say which version they're about.
import test_tabs { BrowserTab, css }
import ./helpers { open_reviewed, scrub_to }

with test_tabs

fn pick(tab: BrowserTab, board: Str, street: Str) {
  tab.click(css("#{board} [data-street={street}] text"))
}

fn headings(tab: BrowserTab) -> List<Text> { tab.texts(css("#streets :is(h2, h3)")) }

fn as_recorded(tab: BrowserTab) -> List<Text> { tab.texts(css("#streets .as-recorded")) }

test "after Monday's rescue, a street that's red as recorded doesn't just say Collected" {
  set_time_limit(120s)
  tab = open_reviewed("Monday Burst hose")
  tab.click("Try the rescue")
  scrub_to(tab, 15, 30)
  expect headings(tab) == ["Your version", "Missed"]
  for board in ["recorded", "tried"] {
    pick(tab, board, "keep_street")
    expect headings(tab) == ["Your version", "Keep Street at 15:30"]
    expect tab.has_text(css(".situation"), "Collected: 81 bins, 1,134 kg")
    expect as_recorded(tab) == ["As recorded: red"]
    pick(tab, board, "bailey_road")
    expect headings(tab) == ["Your version", "Bailey Road at 15:30"] and as_recorded(tab).is_empty()
  }

  scrub_to(tab, 13, 0)
  expect as_recorded(tab).is_empty()
  pick(tab, "recorded", "keep_street")
  expect tab.has_text(css(".situation"), "On course") and as_recorded(tab) == ["As recorded: amber"]

  tab.click("Clear my calls")
  expect headings(tab) == ["Keep Street at 13:00"] and as_recorded(tab).is_empty()
  tab.click("Close Keep Street")
  expect headings(tab) == ["At risk at 13:00"]
}

import test_tabs { css, role }
import ./helpers { await_review, clock_on, open_shift, scrub_to }

with test_tabs

test "Monday was lost at 12:43, and its rescue saves all eleven streets" {
  set_time_limit(120s)
  tab = open_shift(:hose)
  await_review(tab)
  expect tab.texts(css(".verdict .headline")) == ["The day was lost at 12:43"]
  expect tab.has_text(
    css(".verdict"),
    "Birch, Cedar and Damson could have shared out all 11 at once.",
  )
  expect tab.has_text(css(".verdict"), "The first warning came 4h 17m earlier, at 08:26.")

  tab.click("Try the rescue")
  expect clock_on(tab) == "12:43" and tab.count(css(".call")) == 11
  expect tab.texts(css(".trial p")) == ["All 11 streets saved"]
  scrub_to(tab, 15, 30)
  expect tab.texts(css("#tried .tally li")) == ["53 collected", "0 on course", "0 amber", "0 red"]
  expect tab.texts(css("#recorded .tally .status-red")) == ["11 red"]
}

test "the rescue leaves broken-down Alder where it stands" {
  set_time_limit(120s)
  tab = open_shift(:hose)
  await_review(tab)
  tab.click("Try the rescue")
  for id in ["recorded", "tried"] {
    expect tab.attribute(css("#{id} .truck.crew-alder"), "transform") == "translate(180.0 65.7)"
  }
}

test "Thursday was lost before the wall could have known" {
  set_time_limit(120s)
  tab = open_shift(:gale)
  await_review(tab)
  expect tab.has_text(css(".verdict"), "The first warning came 27 min too late, at 12:15.")
  tab.click("Go to 11:48")
  expect clock_on(tab) == "11:48"
  expect tab.texts(css(".tally :is(.status-amber, .status-red)")) == ["0 amber", "0 red"]
}

// Three streets go amber at 12:15. Two have their last call at 12:16, and the other at 12:21.
test "the scrubber shows how many streets were at risk through the day" {
  set_time_limit(120s)
  tab = open_shift(:gale)
  await_review(tab)
  expect tab.attribute(css(".timeline .status-amber"), "points") == "735,0 735,3 930,3 930,0"
  expect tab.attribute(css(".timeline .status-red"), "points")
    == "737,0 737,2 742,2 742,3 930,3 930,0"
  expect tab.attribute(css(".lost"), "style") == "left: 58.88%;"
}

// Birch and Damson are both back at the depot, but only Damson is a neighbor of Tanner Row.
test "the last calls are listed in order of time, and trying one saves its street" {
  set_time_limit(120s)
  tab = open_shift(:bridge)
  await_review(tab)
  tab.click("Last calls")
  cells = tab.texts(css(".last-calls tbody :is(td, th)")).filter(cell => not cell.is_empty())
  expect cells.chunks(5).map(row => row.join(", ")) == [
    "Tanner Row, 12:08, 13:13, Damson, Try it",
    "Dyers Lane, 12:08, 13:14, Birch, Try it",
    "Fish Street, 12:08, 13:16, Birch, Try it",
    "Silver Street, 11:20, 13:18, Birch, Try it",
  ]

  // 11:20 is 290 minutes into a day of 540, and the street is amber for 119.
  amber = css(".ribbon[data-street=silver_street] .status-amber")
  expect tab.attribute(amber, "style") == "left: 53.7%; width: 22.03%;"

  tab.click("Try Dyers Lane")
  expect clock_on(tab) == "13:14" and tab.count(role(:dialog)) == 0
  expect tab.texts(css(".trial p")) == ["3 missed, not 4", "Saves Dyers Lane."]
}

test "trying a last call adds to her calls, so it may save its street only once they're cleared" {
  set_time_limit(120s)
  tab = open_shift(:hose)
  await_review(tab)
  for street in ["Falcon Way", "Weir Lane"] {
    tab.click("Last calls")
    tab.click("Try {street}")
  }

  expect tab.texts(css(".call")) == ["13:25 Falcon Way → Birch", "13:29 Weir Lane → Birch"]
  expect tab.texts(css(".trial p")) == ["10 missed, not 11", "Saves Falcon Way."]

  tab.click("Clear my calls")
  tab.click("Last calls")
  tab.click("Try Weir Lane")
  expect tab.texts(css(".trial p")) == ["10 missed, not 11", "Saves Weir Lane."]
}

test "a red street leads back to its last call" {
  set_time_limit(120s)
  tab = open_shift(:hose)
  await_review(tab)
  tab.click("Keep Street")
  tab.click("13:34")
  expect clock_on(tab) == "13:34" and tab.has_text(css(".answers"), "Would finish 14:30, 0 min")
}

import test_tabs { css, role, wait }
import ./helpers { clock_on, hand_over, open_at, scrub_to, switch_to }

with test_tabs

test "a call that's a minute too late saves nothing, and making it earlier replaces it" {
  tab = open_at(13, 35)
  hand_over(tab, "keep_street", "Cedar")
  expect tab.texts(css(".trial p")) == ["Still 11 missed"]

  tab.click("Back 1 minute")
  tab.click("Hand over to Cedar")
  expect tab.texts(css(".trial p")) == ["10 missed, not 11", "Saves Keep Street."]
  expect tab.texts(css(".call")) == ["13:34 Keep Street → Cedar"]
}

test "her list counts the open shift's calls, whatever the minute" {
  set_time_limit(120s)
  tab = open_at(12, 10)
  hand_over(tab, "keep_street", "Cedar")
  expect tab.texts(css(".call-count")) == ["1 call"]
  hand_over(tab, "weir_lane", "Birch")
  scrub_to(tab, 7, 0)
  expect tab.texts(css(".call-count")) == ["2 calls"]
  tab.click("Take back Keep Street at 12:10")
  expect tab.texts(css(".call-count")) == ["1 call"]
  switch_to(tab, :bridge)
  expect tab.count(css(".call-count")) == 0
}

test "a bad call is shown with what it costs" {
  tab = open_at(8, 0)
  hand_over(tab, "silver_street", "Alder")
  expect tab.texts(css(".trial p")) == ["12 missed, not 11", "Costs Silver Street."]
}

// Cedar is a street further on when its tire goes, so it ends up with 88 bins aboard and not 80.
test "a call that strands more refuse on a truck says so" {
  tab = open_at(6, 30, shift: :bridge)
  hand_over(tab, "corn_street", "Alder")
  expect tab.texts(css(".trial .cost")) == ["Leaves 112 kg more aboard overnight."]
}

test "a call is marked when taking back another leaves it with nothing to do" {
  tab = open_at(9, 0)
  hand_over(tab, "weir_lane", "Damson")
  scrub_to(tab, 9, 1)
  tab.click("Hand over to Alder")
  tab.click("Take back Weir Lane at 09:00")
  expect tab.texts(css(".call")) == ["09:01 Weir Lane → Alder (no effect)"]
  expect tab.count(css(".feed .kind-handover")) == 0

  wait(1s)
  tab.click("Take back Weir Lane at 09:01")
  expect tab.count(css(".board")) == 1
}

test "both versions play from just before the first call, until the calls are cleared" {
  tab = open_at(12, 30)
  hand_over(tab, "weir_lane", "Birch")
  tab.click("Play both")
  expect clock_on(tab) == "12:20" and tab.is_visible("Pause")
  expect tab.attribute(css(".call-mark"), "style") == "left: 66.66%;"
  tab.click("Clear my calls")
  expect tab.count(css(".board")) == 1
}

test "her calls outlast a reload, in every shift" {
  set_time_limit(120s)
  tab = open_at(13, 30)
  hand_over(tab, "keep_street", "Cedar")
  switch_to(tab, :bridge)
  scrub_to(tab, 13, 0)
  hand_over(tab, "dyers_lane", "Birch")

  tab.reload()
  expect tab.texts(css(".call")) == ["13:30 Keep Street → Cedar"]
  expect tab.texts(css(".trial p")) == ["10 missed, not 11", "Saves Keep Street."]
  switch_to(tab, :bridge)
  expect tab.texts(css(".call")) == ["13:00 Dyers Lane → Birch"]

  tab.click("Clear my calls")
  tab.reload()
  switch_to(tab, :bridge)
  expect tab.count(css(".board")) == 1
}

test "another tab opens on the record, and leaves her calls alone" {
  set_time_limit(120s)
  tab = open_at(13, 30)
  hand_over(tab, "keep_street", "Cedar")
  other = open_at(12, 30)
  expect other.count(css(".board")) == 1
  hand_over(other, "weir_lane", "Birch")

  tab.reload()
  expect tab.texts(css(".call")) == ["13:30 Keep Street → Cedar"]
}

test "calls that can't be saved can still be tried" {
  tab = open_at(13, 30)
  tab.set_storage_full(true)
  hand_over(tab, "keep_street", "Cedar")
  expect tab.texts(css(".call")) == ["13:30 Keep Street → Cedar"]
  expect tab.count(role(:alert)) == 1
}

test "clicking about at random, with a call being tried, breaks nothing" {
  set_time_limit(240s)
  tab = open_at(12, 15)
  hand_over(tab, "weir_lane", "Birch")
  tab.set_frame_rate(4)
  tab.run_random_steps(40)
}

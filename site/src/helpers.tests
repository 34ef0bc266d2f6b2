import test_tabs { BrowserTab, open_tab }
import ./rules/clock { at }

pub fn scrub_to(tab: BrowserTab, hour: Int, minute: Int) {
  tab.type("Time of day", "{at(hour, minute)}")
}

pub fn open_at(hour: Int, minute: Int) -> BrowserTab {
  tab = open_tab("/")
  scrub_to(tab, hour, minute)
  tab
}

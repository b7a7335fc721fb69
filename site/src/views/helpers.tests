import json
import test_tabs { BrowserTab, css, open_tab, role }
import ../rules/fixtures { short_log, town_sheet }
import ../sheets/source { Source }

// Types the sheets into the form. That takes seconds for each hundred characters in Chromium, and a
// test has only 30. A slower one needs `set_time_limit`, which only works in the test's own block.
pub fn load(tab: BrowserTab, site: Str, log: Str) {
  tab.click(role(:button, "Load a session"))
  tab.type("Element order", site)
  tab.type("Session log", log)
  tab.click("Measure it")
}

// Opens the sheets as a saved session, which is much quicker if the form isn't what's being tested.
pub fn restore(tab: BrowserTab, site: Str, log: Str) {
  tab.store(:local, "session", json.encode(Source { site, log }))
  tab.reload()
}

pub fn open_town(line: Str) -> BrowserTab {
  tab = open_tab("/")
  restore(tab, town_sheet, short_log(line))
  tab
}

// The listening time, the keys and any notices.
pub fn results(tab: BrowserTab) -> List<Text> { tab.texts(css("h1 b, .summary .alert")) }

import test_tabs { BrowserTab, role }

pub fn load(tab: BrowserTab, page: Str, log: Str) {
  tab.click(role(:button, "Load a session"))
  tab.type("Element order", page)
  tab.type("Session log", log)
  tab.click("Measure it")
}

import test_tabs { BrowserTab, css, open_tab }
import ../rules/fixtures { distracted_log, short_log, two_page_sheet }
import ./helpers { load, restore, results }

with test_tabs

const one_ignored = "1 row of the session log was ignored, as not the site's doing."
const two_ignored = "2 rows of the session log were ignored, as not the site's doing."

// The time heard again, the loops, the returns and the time cut off.
fn figures(tab: BrowserTab) -> List<Text> { tab.texts(css(".figures .value")) }

fn open_log(log: Str) -> BrowserTab {
  tab = open_tab("/")
  restore(tab, two_page_sheet, log)
  tab
}

test "ignored rows are only counted in a notice, in print, after a reload and in Romanian" {
  set_time_limit(120s)  // It types both sheets, and opens the page three times.
  tab = open_tab("/")
  load(tab, two_page_sheet, distracted_log)
  expect results(tab) == ["1.5 s", "2 keys", two_ignored]
  expect figures(tab) == ["0.0 s", "0", "0", "0.0 s"]
  expect tab.texts(css(".transcript tbody button")) == ["1", "2", "3"]
  expect tab.texts(css(".transcript tbody td:nth-child(5)")) == ["logo", "news", "tax"]
  expect tab.texts(css(".speech-lane p")) == ["logo", "news", "tax"]
  tab.reload()
  tab.set_printing(true)
  expect results(tab) == ["1.5 s", "2 keys", two_ignored] and tab.is_visible(two_ignored)
  tab.set_printing(false)
  tab.click("Română")
  expect results(tab) == [
    "1,5 s",
    "2 taste",
    "2 rânduri din jurnalul sesiunii au fost ignorate, fiindcă nu țin de site.",
  ]
}

test "there's no notice for a log that ignores nothing, or for a sample" {
  tab = open_log(distracted_log.replace(";no", ";").replace(";yes", ";").replace(";da", ";"))
  expect results(tab) == ["4.5 s", "3 keys"]
  restore(tab, two_page_sheet, distracted_log)
  tab.click("Before repairs")
  expect results(tab) == ["3 min 2 s", "106 keys"]
  tab.click("Three pages")
  expect results(tab) == ["1 min 29 s", "37 keys"]
  tab.click("Yours")
  expect results(tab) == ["1.5 s", "2 keys", two_ignored]
}

test "an ignored row's words make nothing later a repeat" {
  tab = open_log(short_log(":logo !tax Tab:news Tab:tax"))
  expect results(tab) == ["1.5 s", "2 keys", one_ignored] and figures(tab)[0] == "0.0 s"
}

test "the speech that an ignored row interrupts is cut off, and its own is not" {
  tab = open_log(distracted_log.replace("news;0,5", "news;3").replace("10:42;1", "10:42;9"))
  expect results(tab) == ["2.0 s", "2 keys", two_ignored] and figures(tab)[3] == "2.0 s"
}

test "a repeated block carries on across ignored rows, whose keys and clicks aren't counted" {
  tab = open_log(short_log("""
    :Front/logo Tab:news Tab:tax Enter:Taxes/logo Tab:news Alt+Tab!notes Click!browser Tab:tax
    Tab:pay
    """))
  expect results(tab) == ["3.5 s", "6 keys", two_ignored]
  expect tab.texts(css(".finding .name > span, .finding .cost"))
    == ["Repeated block", "3 keys · 1.5 s"]
  expect tab.texts(css(".by-page td"))[5..] == ["Taxes", "1", "4", "2.0 s", "1.5 s"]
  tab.click(css(".finding"))
  expect (tab.value("Cursor A"), tab.value("Cursor B")) == ("3", "6")
  tab.type("Cursor A", "1")
  tab.type("Cursor B", "7")
  expect tab.texts(css(".taken .cost")) == ["6 keys · 3.0 s"]
  expect not tab.has_text(css(".comparison"), "mouse click")
}

test "a loop carries on across an ignored row, which is never a failed attempt" {
  tab = open_log(short_log(":news Tab:tax Tab:news Esc:news !message Esc:news"))
  expect tab.texts(css(".finding .name > span, .finding .evidence")) == [
    "Trap",
    "The focus came back round to “News”. 2 attempts to leave failed: Esc at step 4 and Esc at step 5. The log ends inside it.",
  ]
  restore(tab, two_page_sheet, short_log(":news Tab:tax Tab:news Esc:news !message Esc!closed"))
  expect tab.texts(css(".finding .name > span, .finding .evidence")) == [
    "Loop",
    "The focus came back round to “News”. The log shows only one failed attempt to leave, so it isn't called a trap. The log ends inside it.",
  ]
}

test "the timeline with pauses begins at the first row that isn't ignored" {
  tab = open_log(short_log("Ctrl+L!address Enter!loading :logo Tab:news"))
  expect results(tab) == ["1.0 s", "1 key", two_ignored]
  expect tab.texts(css(".caption .spoken")) == ["logo"]
    and tab.has_text(css(".caption"), "Step 1 of 2")
  tab.click("With pauses")
  drawn = (tab.texts(css(".ticks span")), tab.attribute(css(".heard"), "d"))
  restore(tab, two_page_sheet, short_log(":logo Tab:news"))
  tab.click("With pauses")
  expect (tab.texts(css(".ticks span")), tab.attribute(css(".heard"), "d")) == drawn
}

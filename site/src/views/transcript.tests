import test_tabs { css, open_tab }
import ./helpers { open_town }

with test_tabs

test "a search finds each hearing of a phrase, and a row zooms in on it" {
  tab = open_tab("/")
  tab.type("Search the transcript", "hotararile")
  tab.press("enter")
  expect tab.texts(css(".transcript tbody button")) == ["9", "32", "89"]
  expect tab.texts(css(".transcript tbody td:nth-child(5)")) == ["2.6 s", "1.6 s", "1.2 s"]
  tab.click("Show step 32 on the timeline")
  expect tab.has_text(css(".caption"), "Step 32 of 110")
  expect tab.texts(css(".speech-lane p"))[1] == "Hotărârile Consiliului Local, link"
}

test "the transcript has a column for the page only if there are several" {
  tab = open_town(":Front/tax Enter:Taxes/logo Tab:news")
  expect tab.texts(css(".transcript th"))[2..4] == ["Page", "Element"]
  expect tab.texts(css(".transcript tbody td:nth-child(3)")) == ["Front", "Taxes", "Taxes"]
  tab.click("Before repairs")
  expect tab.texts(css(".transcript th"))[2..4] == ["Element", "Speech"]
}

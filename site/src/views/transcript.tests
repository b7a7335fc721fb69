import test_tabs { css, open_tab }
import ./helpers { open_town }

with test_tabs

test "a search finds each hearing of a phrase, and a row zooms in on it" {
  tab = open_tab("/")
  tab.type("Search the transcript", "hotararile")
  tab.press("enter")
  expect tab.texts(css(".transcript tbody button")) == ["9", "32", "89"]
  expect tab.texts(css(".transcript tbody td:nth-child(5)")) == ["2.6 s", "1.6 s", "1.2 s"]
  tab.click("Show step 32 on the timeline")
  expect tab.has_text(css(".caption"), "Step 32 of 110")
  expect tab.texts(css(".speech-lane p"))[1] == "Hotărârile Consiliului Local, link"
}

test "the transcript has a column for the page only if there are several" {
  tab = open_town(":Front/tax Enter:Taxes/logo Tab:news")
  expect tab.texts(css(".transcript th"))[2..4] == ["Page", "Element"]
  expect tab.texts(css(".transcript tbody td:nth-child(3)")) == ["Front", "Taxes", "Taxes"]
  tab.click("Before repairs")
  expect tab.texts(css(".transcript th"))[2..4] == ["Element", "Speech"]
}

test "with several pages, speech has the most room, and the table fills its panel" {
  tab = open_tab("/")
  tab.resize(1280, 900)
  tab.click("Three pages")
  widths = tab.bounding_boxes(css(".transcript th")).map(header => header.width)
  expect tab.texts(css(".transcript th"))[4] == "Speech"
  expect (widths[..4] + widths[5..]).all(other => other * 2.0 < widths[4])

  // Step 1 has a long announcement, and step 3 one that takes a single line.
  speech = tab.bounding_boxes(css(".transcript tbody td:nth-child(5) .words"))
  expect speech[0].height < speech[2].height * 3.0

  (panel, box) = (tab.bounding_box(css(".transcript")), tab.bounding_box(css(".transcript .lines")))
  bottom = box.y + box.height
  expect 0.0 < panel.y + panel.height - bottom < 20.0  // That's the panel's padding.
  expect tab.bounding_boxes(css(".transcript tbody tr:has(button)"))
    .any(row => row.y + row.height >= bottom)
}

test "a long log scrolls in its panel, whether that's beside the planner or under it" {
  tab = open_tab("/")
  tab.resize(each(1280, 800, 360), 900)
  expect 500.0 < tab.bounding_box(css(".transcript .lines")).height < 900.0
}

import test_tabs { css, open_tab }
import ./helpers { open_town }

with test_tabs

test "a click on the timeline reads that announcement, and shows what was cut off" {
  tab = open_tab("/")
  tab.point_at(css(".lanes"), tab.bounding_box(css(".lanes")).width * 14.5 / 182.0, 200.0)
  tab.pointer_down()
  tab.pointer_up()
  expect tab.texts(css(".caption p")) == [
    "Tab Primarul și viceprimarul, link",
    "Step 8 of 110 · Primarul și viceprimarul · cut off after 1.0 s of 2.3 s",
  ]
  expect tab.texts(css(".caption s")) == ["viceprimarul, link"]
}

test "a double click zooms in, and a drag then moves along without picking" {
  tab = open_tab("/")
  tab.double_click(css(".lanes"))
  (ticks, caption) = (tab.texts(css(".ticks span")), tab.texts(css(".caption p")))
  expect ticks == ["1:10", "1:20", "1:30", "1:40", "1:50"]
  tab.point_at(css(".lanes"), 600.0, 200.0)
  tab.pointer_down()
  tab.point_at(css(".lanes"), 370.0, 200.0)
  tab.pointer_up()
  expect tab.texts(css(".ticks span"))[0] == "1:20" and tab.texts(css(".caption p")) == caption
}

test "a cursor that's put beyond the other takes it along" {
  tab = open_tab("/")
  expect tab.is_disabled("Previous step")
  tab.click("Next step")
  tab.click("Put B here")
  expect (tab.value("Cursor A"), tab.value("Cursor B")) == ("2", "2")
  expect tab.is_visible("Both cursors are on the same element.")
  tab.click("Previous step")
  tab.click("Put A here")
  expect tab.texts(css(".way .cost")) == ["1 key · 2.2 s", "1 key · about 2.2 s"]
}

test "at the first step and the last, the focus moves to the button that still works" {
  tab = open_tab("/")
  tab.click("Next step")
  tab.press_in("Previous step", "enter")
  expect tab.is_focused("Next step")
  tab.press("enter")
  expect tab.is_focused("Next step")
  tab.type("Search the transcript", "214 lei, buton")
  tab.click("Show step 109 on the timeline")
  tab.press_in("Next step", "enter")
  expect tab.is_focused("Previous step")
}

test "the caption names the page, whether a step is picked or playing" {
  tab = open_town(":Front/tax Enter:Taxes/logo")
  tab.click("Next step")
  expect tab.texts(css(".caption .note"))
    == ["Step 2 of 2 · page “Taxes” · Town hall · heard in full, 0.5 s"]
  tab.click("Put B here")
  tab.click("Listen to the way taken")
  expect tab.texts(css(".caption .page-name")) == ["Taxes"]
}

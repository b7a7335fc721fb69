import test_tabs { css, open_tab }

with test_tabs

const whole_task: List<Text> = ["0:00", "0:30", "1:00", "1:30", "2:00", "2:30", "3:00"]

test "the timeline zooms from the whole task to the words of one announcement" {
  tab = open_tab("/")
  expect tab.texts(css(".ticks span")) == whole_task and tab.is_disabled("Zoom out")
  while not tab.is_disabled("Zoom in") { tab.click("Zoom in") }
  expect tab.texts(css(".speech-lane p")) == ["Anul 2027, buton"]
  tab.click("Whole task")
  expect tab.texts(css(".ticks span")) == whole_task
}

test "the keys zoom and move along the timeline" {
  tab = open_tab("/")
  tab.press_in(css(".lanes"), "+")
  zoomed = tab.attribute(css(".heard"), "d")
  tab.press("right")
  expect tab.attribute(css(".heard"), "d") != zoomed
  tab.press("0")
  expect tab.is_disabled("Zoom out")
}

test "the pauses lengthen the timeline, and not the listening" {
  tab = open_tab("/")
  tab.click("With pauses")
  expect tab.texts(css(".ticks span")) == ["0:00", "1:00", "2:00", "3:00", "4:00"]
  expect tab.texts(css("h1 b")) == ["3 min 2 s", "106 keys"]
}

test "another session opens zoomed out" {
  tab = open_tab("/")
  tab.click("Zoom in")
  tab.click("After repairs")
  expect tab.texts(css(".ticks span")) == ["0:00", "0:10", "0:20", "0:30", "0:40"]
}

import test_tabs { BrowserTab, css, open_tab }
import ./helpers { restore }

with test_tabs

fn whole_flags(tab: BrowserTab) -> Int {
  lanes = tab.bounding_box(css(".lanes"))
  tab.bounding_boxes(css(".lanes .flag")).count(flag => {
    lanes.x <= flag.x + 0.1 and flag.x + flag.width <= lanes.x + lanes.width + 0.1
  })
}

test "both flags are whole on the first step and the last, on a wide screen and on a phone" {
  tab = open_tab("/")
  tab.type("Cursor A", "1")
  tab.type("Cursor B", "110")
  expect whole_flags(tab) == 2
  tab.resize(360, 800)
  expect whole_flags(tab) == 2
}

test "a flag on the very edge is whole and can be dragged, and goes out of view with its cursor" {
  tab = open_tab("/")
  restore(tab, "id,role\na,link\nb,link", "time,key,element,speech\n0,,a\n1,Tab,b,one\n2,Tab,b,two")
  expect whole_flags(tab) == 2
  tab.point_at(css(".lanes"), 20.0, 10.0)
  tab.pointer_down()
  tab.point_at(css(".lanes"), tab.bounding_box(css(".lanes")).width / 2.0, 10.0)
  tab.pointer_up()
  expect (tab.value("Cursor A"), tab.value("Cursor B")) == ("2", "3")
  tab.click("Zoom in")
  expect tab.texts(css(".lanes .flag")) == ["A"]
}

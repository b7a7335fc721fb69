import test_tabs { css, open_tab }
import ../rules/fixtures { form_sheet, log_sheet }
import ./helpers { load }

with test_tabs

// Each step is a fifth of the way across, and each element is a quarter of the way down.
const four_links = "id,role\na,link\nb,link\nc,link\nd,link"
const five_steps = """
  time,key,element,speech,duration
  0,,a,one,2
  2,Tab,b,two,3
  4,Tab,a,one,2
  7,Esc,a,beep,2
  9,Click,c,three,2
  """

test "each part of the drawing is where the log puts it" {
  tab = open_tab("/")
  load(tab, four_links, five_steps)
  tab.type("Cursor B", "2")
  expect tab.attribute(css(".journey"), "d")
    == "M0.00 12.50H20.00V37.50H40.00V12.50H60.00V12.50H80.00V62.50H100.00"
  expect tab.attribute(css(".repeated"), "d") == "M40.15 0V100H60.00V0Z"
  expect tab.attribute(css(".short-cut"), "d") == "M20.00 12.50V37.50H50.00"
  expect tab.attribute(css(".between"), "style") == "left: 20%; width: 20%;"
  expect tab.attribute(css(".failed-exit"), "style") == "left: 60%; top: 12.5%;"
}

test "a banner's trap isn't drawn under its sudden returns" {
  tab = open_tab("/")
  load(tab, form_sheet, log_sheet(":yes Tab:no Tab:home :yes Tab:no Tab:home :yes Esc:yes Esc:yes"))
  trap = tab.bounding_box(css(".ribbon.mark-trap"))
  others = tab.bounding_boxes(css(".ribbon:not(.mark-trap)"))
  expect others.size == 3 and not others.any(other => other.overlaps(trap))
}

import test_tabs { css, open_tab }
import ../rules/fixtures { form_sheet, four_links_sheet, short_log }
import ./helpers { load, open_town, restore }

with test_tabs

// Each step is a fifth of the way across, and each element is a quarter of the way down.
const five_steps = """
  time,key,element,speech,duration
  0,,a,one,2
  2,Tab,b,two,3
  4,Tab,a,one,2
  7,Esc,a,beep,2
  9,Click,c,three,2
  """

test "each part of the drawing is where the log puts it" {
  tab = open_tab("/")
  load(tab, four_links_sheet, five_steps)
  tab.type("Cursor B", "2")
  expect tab.attribute(css(".journey"), "d")
    == "M0.00 12.50H20.00V37.50H40.00V12.50H60.00V12.50H80.00V62.50H100.00"
  expect tab.attribute(css(".repeated"), "d") == "M40.15 0V100H60.00V0Z"
  expect tab.attribute(css(".short-cut"), "d") == "M20.00 12.50V37.50H50.00"
  expect tab.attribute(css(".between"), "style") == "left: 20%; width: 20%;"
  expect tab.attribute(css(".failed-exit"), "style") == "left: 60%; top: 12.5%;"
}

test "a banner's trap isn't drawn under its sudden returns" {
  tab = open_tab("/")
  restore(
    tab,
    form_sheet,
    short_log(":yes Tab:no Tab:home :yes Tab:no Tab:home :yes Esc:yes Esc:yes"),
  )
  trap = tab.bounding_box(css(".ribbon.mark-trap"))
  others = tab.bounding_boxes(css(".ribbon:not(.mark-trap)"))
  expect others.size == 3 and not others.any(other => other.overlaps(trap))
}

test "each page has a labelled band, and a change of page isn't drawn as a throw" {
  tab = open_town(":Form/send :logo :Front/logo :logo")
  expect tab.texts(css(".gutter .band span")) == ["Front", "Taxes", "Form", "Done"]
  expect tab.attribute(css(".line.mark-sudden_return"), "d") == "M25.00 68.75V52.08"
  expect tab.attribute(css(".page-change"), "d") == "M50.00 52.08V2.50"
  expect tab.attribute(css(".arrival"), "d") == "M50.00 2.50h0"
  expect tab.is_visible("Change of page")
  tab.click("Before repairs")
  expect not tab.is_visible("Change of page") and tab.count(css(".page-change")) == 0
}

test "the timeline grows to keep every page's label in sight" {
  tab = open_tab("/")
  names = List.filled_by(40, number => "p{number}")
  site = "page;id;role\n{names.map(name => "{name};a;link").join("\n")}"
  restore(tab, site, short_log(":a"))
  labels = tab.bounding_boxes(css(".gutter .band span"))
  expect labels.size == 40 and labels.all(label => label.height >= 12.0)
}

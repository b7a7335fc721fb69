import test_tabs { BrowserTab, css, open_tab }
import ../rules/fixtures { short_log, paying_a_tax, town_sheet }
import ./helpers { load, open_town, restore }

with test_tabs

fn rows(tab: BrowserTab) -> List<Text> {
  tab.texts(css(".by-page :is(th, td)")).chunks(5).map(cells => cells.join(" | "))
}

test "the table gives each page's cost, in print, after a reload and in Romanian" {
  set_time_limit(120s)  // It types the town's long sheets, and opens the page three times.
  tab = open_tab("/")
  expect not tab.is_visible("By page")
  load(tab, town_sheet, short_log(paying_a_tax))
  expected: List<Text> = [
    "Page | Visits | Keys | Listening | Heard again",
    "Front | 2 | 3 | 2.0 s | 0.5 s",
    "Taxes | 1 | 4 | 2.0 s | 1.5 s",
    "Form | 1 | 3 | 1.5 s | 0.5 s",
    "Done | 1 | 1 | 1.0 s | 0.5 s",
  ]
  expect rows(tab) == expected and tab.count(css(".summary .alert")) == 0
  expect tab.texts(css("h1 b, .figures .mark-repeat .value")) == ["6.5 s", "11 keys", "3.0 s"]
  tab.reload()
  tab.set_printing(true)
  expect tab.is_visible("By page") and rows(tab) == expected
  tab.set_printing(false)
  tab.click("Română")
  expect rows(tab)[0] == "Pagină | Vizite | Taste | Ascultare | Auzit din nou"
  expect rows(tab)[1..] == expected[1..].map(row => row.replace(".", ","))
  expect tab.texts(css("h1 b, .figures .mark-repeat .value")) == ["6,5 s", "11 taste", "3,0 s"]
}

test "the table goes by how many pages the site has, and not by how many were visited" {
  tab = open_tab("/")
  restore(tab, "page;id;role\nFront;logo;link", short_log(":Front/logo"))
  expect not tab.is_visible("By page")
  restore(tab, town_sheet, short_log(":Form/logo"))
  expect rows(tab)[1..] == ["Form | 1 | 0 | 0.5 s | 0.0 s"]
}

test "every page is printed, however many there are" {
  tab = open_tab("/")
  names = List.filled_by(120, number => "p{number}")
  site = "page;id;role\n{names.map(name => "{name};a;link").join("\n")}"
  restore(tab, site, short_log(names.map(name => "Enter:{name}/a").join(" ")))
  tab.set_printing(true)
  expect tab.texts(css(".by-page td:first-child")) == names
}

test "no figure is out of sight on a phone" {
  tab = open_town(paying_a_tax)
  tab.resize(360, 800)
  panel = tab.bounding_box(css(".by-page"))
  cells = tab.bounding_boxes(css(".by-page td"))
  expect cells.size == 20 and cells.all(cell => cell.x + cell.width <= panel.x + panel.width)
}

import test_tabs { css, open_tab }
import ../rules/fixtures { form_sheet, log_sheet }
import ./helpers { load }

with test_tabs

test "a route is found to an element that the listener never reached" {
  tab = open_tab("/")
  tab.type("From", "plateste 214")
  tab.press("enter")
  tab.type("To", "protectia")
  tab.press("enter")
  expect tab.texts(css(".planner li")) == ["Tab Harta site-ului link", "Tab Protecția datelor link"]
  expect tab.texts(css(".planner .cost")) == ["2 keys · about 2.0 s"]
}

test "the structure chooses where to go, and a search that's abandoned changes nothing" {
  tab = open_tab("/")
  tab.type("From", "nimic")
  tab.click(css(".planner h2"))
  tab.click(css("[role=treeitem]", text: "Plata online main"))
  tab.click(css("[role=treeitem]", text: "Confirmare h2"))
  expect (tab.value("From"), tab.value("To")) == ("Antet", "Confirmare")
  expect tab.texts(css(".planner .cost b")) == ["3 keys"]
}

test "a dialog with no exit has no route out" {
  tab = open_tab("/")
  tab.type("From", "Tipărește")
  tab.press("enter")
  expect tab.is_visible("The page's structure gives no way between these by keyboard.")
}

test "a smaller page starts the planner over" {
  tab = open_tab("/")
  load(tab, "id,role\na,link\nb,link", "time,key,element,speech\n0,,b,\n1,Click,a,")
  expect tab.texts(css(".planner li")) == ["Shift+Tab a link"]
}

test "leaving a field is a step of its own, for any two controls and for the cursors" {
  tab = open_tab("/")
  load(tab, form_sheet, log_sheet(":name Down:hint"))
  for panel in [".planner", ".way.shortest"] {
    expect tab.texts(css("{panel} li")) == ["Esc Name textbox leaves the field", "↓ Hint text"]
    expect tab.texts(css("{panel} .cost")) == ["2 keys · about 0.5 s"]
  }
}

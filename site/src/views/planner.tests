import test_tabs { css, open_tab }
import ../rules/fixtures { form_sheet, short_log, paying_a_tax }
import ./helpers { load, open_town, restore }

with test_tabs

test "a route is found to an element that the listener never reached" {
  tab = open_tab("/")
  tab.type("From", "plateste 214")
  tab.press("enter")
  tab.type("To", "protectia")
  tab.press("enter")
  expect tab.texts(css(".planner li")) == ["Tab Harta site-ului link", "Tab Protecția datelor link"]
  expect tab.texts(css(".planner .cost")) == ["2 keys · about 2.0 s"]
}

test "a route's time is said to be rough in Romanian too" {
  tab = open_tab("/")
  tab.click("Română")
  tab.click("Trei pagini")
  expect tab.texts(css(".planner .cost")) == ["10 taste · circa 23,2 s"]
}

test "the structure chooses where to go, and a search that's abandoned changes nothing" {
  tab = open_tab("/")
  tab.type("From", "nimic")
  tab.click(css(".planner h2"))
  tab.click(css("[role=treeitem]", text: "Plata online main content"))
  tab.click(css("[role=treeitem]", text: "Confirmare heading level 2"))
  expect (tab.value("From"), tab.value("To")) == ("Antet", "Confirmare")
  expect tab.texts(css(".planner .cost b")) == ["3 keys"]
}

test "a dialog with no exit has no route out" {
  tab = open_tab("/")
  tab.type("From", "Tipărește")
  tab.press("enter")
  expect tab.is_visible("The page's structure gives no way between these by keyboard.")
}

test "a smaller page starts the planner over" {
  tab = open_tab("/")
  load(tab, "id,role\na,link\nb,link", "time,key,element,speech\n0,,b,\n1,Click,a,")
  expect tab.texts(css(".planner li")) == ["Shift+Tab a link"]
}

test "leaving a field is a step of its own, for any two controls and for the cursors" {
  tab = open_tab("/")
  restore(tab, form_sheet, short_log(":name Down:hint"))
  for panel in [".planner", ".way.shortest"] {
    expect tab.texts(css("{panel} li")) == ["Esc Name text field leaves the field", "↓ Hint text"]
    expect tab.texts(css("{panel} .cost")) == ["2 keys · about 0.5 s"]
  }
}

test "copies of an element are told apart by their pages, and can be searched for by them" {
  tab = open_town(paying_a_tax)
  tab.type("To", "Legal")
  expect tab.texts(css("[role=option]"))
    == ["Front Legal link #legal", "Taxes Legal link #legal", "Form Legal link #legal"]
  tab.type("To", "legal form")
  tab.press("enter")
  expect (tab.value("From"), tab.value("To")) == ("Town hall · Front", "Legal · Form")
}

test "a route names each page as it enters it" {
  tab = open_town(":Front/logo Click:Form/send")
  tab.type("Cursor B", "2")
  for panel in [".planner .answer", ".way.shortest"] {
    expect tab.texts(css("{panel} .cost b")) == ["7 keys"]
    expect tab.texts(css("{panel} .page-name")) == ["Taxes", "Form"]
    expect tab.texts(css("{panel} li"))[2] == "Enter opens Taxes Town hall link"
  }
}

test "the structure has a branch for each page, and chooses that page's copy" {
  tab = open_town(paying_a_tax)
  expect tab.texts(css("[role=treeitem]")) == ["Front", "Taxes", "Form", "Done"]
  tab.click(css("[role=treeitem]", text: "Done"))
  tab.click(css("[role=treeitem]", text: "Town hall link"))
  expect tab.value("To") == "Town hall · Done"
  expect tab.is_visible("The site's structure gives no way between these by keyboard.")
}

import ./sheet { Problem }

const header = "id,role,name,level,inside,target,focusable\n"

test "roles, nesting and targets are read" {
  page = read_site(
    header + """
      top,main,,,,,
      title,Heading,"Taxe, impozite",2,top,,da
      open,button,Plătește,,top,ok,
      box,dialog,,,,open,
      part,group,,,box,,
      ok,button,,,part,,no
      end,link
      """
  )
  expect page.map(element => element.kind)
    == [:landmark, :heading(2), :plain, :dialog, :plain, :plain, :plain]
  expect page.filter(element => element.is_focusable).map(element => element.id)
    == ["title", "open", "end"]
  expect page.filter(element => element.dialog == 3).map(element => element.id)
    == ["box", "part", "ok"]
  expect page[1].name == "Taxe, impozite" and page[2].target == 5 and page[3].target == 2
}

fn element_with(role: Str) -> Element { read_site("id,role\na,{role}")[0] }

// The route's proof takes these as given.
test "each role gets the keys that stop at it" {
  for role in "banner complementary contentinfo form main navigation region search".words() {
    expect element_with(role).kind == :landmark and not element_with(role).is_focusable
  }

  for role in "button checkbox combobox link listbox radio searchbox slider switch textbox".words() {
    expect element_with(role).kind == :plain and element_with(role).is_focusable
  }

  for role in "alert article group img list listitem paragraph status table text".words() {
    expect element_with(role).kind == :plain and not element_with(role).is_focusable
  }

  expect element_with(each("dialog", "alertdialog")).dialog == 0
}

test "a dialog inside a dialog hides the outer one" {
  page = read_site(header + "a,dialog\nb,dialog,,,a\nc,link,,,b\nd,link,,,a\ne,link")
  expect page.map(element => element.dialog) == [0, 1, 1, 0, none]
}

test "a spreadsheet's semicolons, byte-order mark and empty rows are accepted" {
  expect read_site("\u{feff}ID; Role\r\na;link\r\n;\r\nb;text\r\n").size == 2
}

test "a mistake is reported with its line" {
  first = header + "a,link\n"
  expect read_site("") fails Problem { line: 1, fault: :no_rows, .. }
  expect read_site(header) fails Problem { fault: :no_rows, .. }
  expect read_site("id,name\na,b") fails Problem { line: 1, fault: :missing_column("role"), .. }
  expect read_site(first + "a,text") fails Problem { line: 3, fault: :duplicate_id("a"), .. }
  expect read_site(first + ",text") fails Problem { line: 3, fault: :empty_cell("id"), .. }
  expect read_site(first + "b,headng") fails Problem { fault: :unknown_role("headng"), .. }
  expect read_site(first + "b,heading,,{each("7", "0", "")}") fails Problem {
    fault: :bad_level,
    ..,
  }

  expect read_site(first + "b,link,,,,c") fails Problem { fault: :unknown_element("c"), .. }
  expect read_site(first + "b,link,,,,,maybe") fails Problem { fault: :not_yes_or_no("maybe"), .. }
  expect read_site(first + "b,link,,,,,,x") fails Problem { line: 3, fault: :not_csv, .. }
  expect read_site(first + "b,link,\"open") fails Problem { line: 3, fault: :not_csv, .. }
}

test "an element can't be inside itself, or a container that has ended" {
  expect read_site(header + "a,main,,,a") fails Problem { fault: :not_a_container("a"), .. }
  expect read_site(header + "a,main\nb,link\nc,link,,,a") fails Problem {
    line: 4,
    fault: :not_a_container("a"),
    ..,
  }
}

test "a page with a list of definitions is read" {
  expect read_site("id,role\na,term\nb,definition").size == 2
}

// Every role in WAI-ARIA 1.2 that an author may use.
const aria_roles = """
  alert alertdialog application article banner blockquote button caption cell checkbox code
  columnheader combobox complementary contentinfo definition deletion dialog directory document
  emphasis feed figure form generic grid gridcell group heading img insertion link list listbox
  listitem log main marquee math menu menubar menuitem menuitemcheckbox menuitemradio meter
  navigation none note option paragraph presentation progressbar radio radiogroup region row rowgroup
  rowheader scrollbar search searchbox separator slider spinbutton status strong subscript
  superscript switch tab table tablist tabpanel term textbox time timer toolbar tooltip tree treegrid
  treeitem
  """

test "every ARIA role is read" {
  for role in aria_roles.words() {
    expect read_site("id,role,level\na,{role},2")[0].role == role
  }
}

test "six roles are fields" {
  expect aria_roles.words()
      .list()
      .filter(role => read_site("id,role,level\na,{role},2")[0].is_field)
    == ["combobox", "listbox", "searchbox", "slider", "spinbutton", "textbox"]
}

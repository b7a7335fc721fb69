import messages
import ../roles { role_text }
import ../rules/fixtures { problem_of, short_log, town_sheet }
import ./sheet { Fault, Problem }

const header = "id,role,name,level,inside,target,focusable\n"

test "roles, nesting and targets are read" {
  site = read_site(
    header + """
      top,main,,,,,
      title,Heading,"Taxe, impozite",2,top,,da
      open,button,Plătește,,top,ok,
      box,dialog,,,,open,
      part,group,,,box,,
      ok,button,,,part,,no
      end,link
      """
  )
  expect site.map(element => element.kind)
    == [:landmark, :heading(2), :plain, :dialog, :plain, :plain, :plain]
  expect site.filter(element => element.is_focusable).map(element => element.id)
    == ["title", "open", "end"]
  expect site.filter(element => element.dialog == 3).map(element => element.id)
    == ["box", "part", "ok"]
  expect site[1].name == "Taxe, impozite" and site[2].target == 5 and site[3].target == 2
}

fn element_with(role: Str) -> Element { read_site("id,role\na,{role}")[0] }

// The route's proof takes these as given.
test "each role gets the keys that stop at it" {
  for role in "banner complementary contentinfo form main navigation region search".words() {
    expect element_with(role).kind == :landmark and not element_with(role).is_focusable
  }

  for role in "button checkbox combobox link listbox radio searchbox slider switch textbox".words() {
    expect element_with(role).kind == :plain and element_with(role).is_focusable
  }

  for role in "alert article group img list listitem paragraph status table text".words() {
    expect element_with(role).kind == :plain and not element_with(role).is_focusable
  }

  expect element_with(each("dialog", "alertdialog")).dialog == 0
}

test "a dialog inside a dialog hides the outer one" {
  site = read_site(header + "a,dialog\nb,dialog,,,a\nc,link,,,b\nd,link,,,a\ne,link")
  expect site.map(element => element.dialog) == [0, 1, 1, 0, none]
}

test "a spreadsheet's semicolons, byte-order mark and empty rows are accepted" {
  expect read_site("\u{feff}ID; Role\r\na;link\r\n;\r\nb;text\r\n").size == 2
}

test "a mistake is reported with its line" {
  first = header + "a,link\n"
  expect read_site("") fails Problem { line: 1, fault: :no_rows, .. }
  expect read_site(header) fails Problem { fault: :no_rows, .. }
  expect read_site("id,name\na,b") fails Problem { line: 1, fault: :missing_column("role"), .. }
  expect read_site(first + "a,text") fails Problem { line: 3, fault: :duplicate_id("a"), .. }
  expect read_site(first + ",text") fails Problem { line: 3, fault: :empty_cell("id"), .. }
  expect read_site(first + "b,headng") fails Problem { fault: :unknown_role("headng"), .. }
  expect read_site(first + "b,heading,,{each("7", "0", "")}") fails Problem {
    fault: :bad_level,
    ..,
  }

  expect read_site(first + "b,link,,,,c") fails Problem { fault: :unknown_element("c"), .. }
  expect read_site(first + "b,link,,,,,maybe") fails Problem { fault: :not_yes_or_no("maybe"), .. }
  expect read_site(first + "b,link,,,,,,x") fails Problem { line: 3, fault: :not_csv, .. }
  expect read_site(first + "b,link,\"open") fails Problem { line: 3, fault: :not_csv, .. }
}

test "an element can't be inside itself, or a container that has ended" {
  expect read_site(header + "a,main,,,a") fails Problem { fault: :not_a_container("a"), .. }
  expect read_site(header + "a,main\nb,link\nc,link,,,a") fails Problem {
    line: 4,
    fault: :not_a_container("a"),
    ..,
  }
}

test "a page with a list of definitions is read" {
  expect read_site("id,role\na,term\nb,definition").size == 2
}

// Every role in WAI-ARIA 1.2 that an author may use.
const aria_roles = """
  alert alertdialog application article banner blockquote button caption cell checkbox code
  columnheader combobox complementary contentinfo definition deletion dialog directory document
  emphasis feed figure form generic grid gridcell group heading img insertion link list listbox
  listitem log main marquee math menu menubar menuitem menuitemcheckbox menuitemradio meter
  navigation none note option paragraph presentation progressbar radio radiogroup region row rowgroup
  rowheader scrollbar search searchbox separator slider spinbutton status strong subscript
  superscript switch tab table tablist tabpanel term textbox time timer toolbar tooltip tree treegrid
  treeitem
  """

test "every ARIA role is read" {
  for role in aria_roles.words() {
    expect read_site("id,role,level\na,{role},2")[0].role == role
  }
}

test "six roles are fields" {
  expect aria_roles.words()
      .list()
      .filter(role => read_site("id,role,level\na,{role},2")[0].is_field)
    == ["combobox", "listbox", "searchbox", "slider", "spinbutton", "textbox"]
}

test "an empty cell continues the page above, and a page may be named on every row" {
  site = read_site("page,id,role\nA,a,link\n,b,link\nA,c,link\nB,a,link\n,b,link")
  expect site.map(element => element.page) == ["A", "A", "A", "B", "B"]
  expect read_site("page,id,role,opens\n,a,link,") == read_site("id,role\na,link")
}

test "each page's copy of a menu refers to its own elements" {
  menu = "menu,navigation\n,skip,link,menu,end\n,end,text"
  site = read_site("page,id,role,inside,target\nA,{menu}\nB,{menu}")
  expect (site[1].parent, site[1].target, site[4].parent, site[4].target) == (0, 2, 3, 5)
}

test "Enter leads to its target on the page that it opens, or else to that page's start" {
  expect read_site(town_sheet).filter_map(element => element.target) == [0, 5, 0, 5, 13, 0, 0]
  rows = "A,go,link,,B\nB,box,dialog\n,ok,button,box\n,first,text"
  expect read_site("page,id,role,inside,opens\n{rows}")[0].target == 3
}

// Each mistake is a sheet, with the line and the fault that it's refused for.
fn expect_refused(mistakes: [(Text, Size, Fault)]) {
  for (site, line, fault) in mistakes {
    expect problem_of(site, short_log(":logo")) == Problem { sheet: :site, line, fault }
  }
}

test "a row that doesn't fit its page is refused, with its line" {
  expect_refused([
    ("{town_sheet}\nFront;extra;link;Extra", 21, :split_page("Front")),
    ("{town_sheet}\n;title;link;Again", 21, :duplicate_id("title")),
    ("{town_sheet}\n;more;link;;;send", 21, :not_on_page("send", "Done")),
    (town_sheet.replace("Send", "Send;;;pay"), 17, :not_on_page("pay", "Form")),
    (town_sheet.replace("Front;logo", ";logo"), 2, :unnamed_first_page),
  ])
}

test "an opens that leads nowhere, or is on a dialog's own row, is refused" {
  cookies = "\nCookies;box;dialog\n;ok;button;;;box"
  expect_refused([
    (town_sheet.replace("cnp;Form", "cnp;Nowhere"), 11, :unknown_page("Nowhere")),
    (town_sheet.replace("cnp;Form", "tax;Form"), 11, :not_on_page("tax", "Form")),
    ("{town_sheet}\n;box;dialog;Box;;;;Front", 21, :dialog_opens),
    ("id,role,opens\na,link,Front", 2, :unknown_page("Front")),
    ("{town_sheet}\n;go;link;;;;;Cookies{cookies}", 21, :only_dialogs("Cookies")),
  ])
  expect read_site("{town_sheet}\n;go;link;;;;ok;Cookies{cookies}") succeeds
}

test "every role that's read has plain words" with Intl = messages.English {} {
  for role in "{aria_roles} {landmark_roles} {control_roles} {other_roles}".words() {
    expect not role_text(read_site("id,role,level\na,{role},2")[0]).is_empty()
  }
}

// Reads the site's element order.
import ../rules/moves { first_stops }
import ../rules/structure { Element, Kind, Level }
import ./sheet { Row, read_rows }

const landmark_roles = "banner navigation main search form complementary contentinfo region"

const control_roles = """
  link button textbox searchbox checkbox radio switch combobox listbox slider spinbutton tab
  menuitem menuitemcheckbox menuitemradio treeitem
  """

const field_roles = "textbox searchbox combobox listbox spinbutton slider"

const item_roles = "radio tab menuitem menuitemcheckbox menuitemradio treeitem option gridcell"

const other_roles = """
  text paragraph img image figure caption list listitem table row cell columnheader rowheader grid
  gridcell group radiogroup option article document application alert status note log timer tooltip
  progressbar meter separator toolbar tablist tabpanel menu menubar tree blockquote generic code
  definition deletion directory emphasis feed insertion marquee math none presentation rowgroup
  scrollbar strong subscript superscript term time treegrid
  """

// For each page, the place of each of its ids.
pub type Places = Map<Text, Map<Text, Size>>

pub fn read_site(text: Str) -> List<Element> {
  rows = read_rows(:site, text, ["id", "role"])
  pages = read_pages(rows)
  var places: Places = Map()
  for place, row in rows {
    id = row.required("id")
    edit ids = places.get_or_insert(pages[place], Map())
    if ids.has(id) { fail row.problem(:duplicate_id(id)) }
    ids[id] = place
  }

  var site = List<Element>()
  for place, row in rows { site.push(read_element(row, pages[place], site, places)) }

  // Where a page starts is only known once its dialogs have been read.
  starts = first_stops(site, :element)
  for place, row in rows {
    if site[place].target is none and site[place].opens is some(page) {
      site[place].target = starts.get(page) else fail row.problem(:only_dialogs(page))
    }
  }

  site
}

// Each row's page. An empty cell continues the page above.
fn read_pages(rows: [Row]) -> List<Text> {
  var pages = List<Text>(), current = rows[0].cell("page"), finished = Set<Text>()
  for row in rows {
    name = row.cell("page")
    if not name.is_empty() and name != current {
      if current.is_empty() { fail rows[0].problem(:unnamed_first_page) }
      if finished.has(name) { fail row.problem(:split_page(name)) }
      finished.add(current)
      current = name
    }

    pages.push(current)
  }

  pages
}

fn read_element(row: Row, page: Str, above: [Element], places: Places) -> Element {
  role = row.required("role").lower_ascii()
  kind = read_kind(row, role)
  parent = read_reference(row, "inside", page, places)
  if parent is some(place) and not is_still_open(above, place) {
    fail row.problem(:not_a_container(row.cell("inside")))
  }

  opens = read_page_name(row, "opens", places)
  if opens is not none and kind == :dialog { fail row.problem(:dialog_opens) }

  Element {
    page,
    id: row.cell("id"),
    role,
    name: row.cell("name"),
    kind,
    is_focusable: read_yes_or_no(row, "focusable") else is_among(role, control_roles),
    is_field: is_among(role, field_roles),
    is_item: is_among(role, item_roles),
    parent,
    dialog: if kind == :dialog {
      above.size
    } else if parent is some(place) {
      above[place].dialog
    } else {
      none
    },
    target: read_reference(row, "target", opens else page, places),
    opens,
  }
}

// An unknown role is refused, since a misspelled heading would silently lengthen every route.
fn read_kind(row: Row, role: Str) -> Kind {
  if role == "heading" {
    number = row.cell("level").to_int() else fail row.problem(:bad_level)
    return :heading(Level.of(number) else fail row.problem(:bad_level))
  }

  if role is "dialog" | "alertdialog" { return :dialog }
  if is_among(role, landmark_roles) { return :landmark }
  if is_among(role, control_roles) or is_among(role, other_roles) { return :plain }
  fail row.problem(:unknown_role(role))
}

fn is_among(role: Str, roles: Str) -> Bool { roles.words().list().has(role) }

pub fn read_reference(row: Row, column: Str, page: Str, places: Places) -> Size? {
  id = row.cell(column)
  if id.is_empty() { return none }
  places.get(page)?.get(id) else fail row.problem(
    if page.is_empty() { :unknown_element(id) } else { :not_on_page(id, page) }
  )
}

pub fn read_page_name(row: Row, column: Str, places: Places) -> Text? {
  name = row.cell(column)
  if name.is_empty() { return none }
  if not places.has(name) { fail row.problem(:unknown_page(name)) }
  name
}

pub fn read_yes_or_no(row: Row, column: Str) -> Bool? {
  match row.cell(column).lower_ascii() {
    "" => none
    "yes" | "da" | "true" => true
    "no" | "nu" | "false" => false
    else => fail row.problem(:not_yes_or_no(row.cell(column)))
  }
}

// In reading order, a container's contents come straight after it.
fn is_still_open(above: [Element], container: Size) -> Bool {
  var inner = Size.of(above.size - 1)
  while inner is some(place) {
    if place == container { return true }
    inner = above[place].parent
  }

  false
}

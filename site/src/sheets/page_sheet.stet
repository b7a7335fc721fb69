// Reads the page's element order.
import ../rules/structure { Element, Kind, Level }
import ./sheet { Row, read_rows }

const landmark_roles = "banner navigation main search form complementary contentinfo region"

const control_roles = """
  link button textbox searchbox checkbox radio switch combobox listbox slider spinbutton tab
  menuitem menuitemcheckbox menuitemradio treeitem
  """

const field_roles = "textbox searchbox combobox listbox spinbutton slider"

const item_roles = "radio tab menuitem menuitemcheckbox menuitemradio treeitem option gridcell"

const other_roles = """
  text paragraph img image figure caption list listitem table row cell columnheader rowheader grid
  gridcell group radiogroup option article document application alert status note log timer tooltip
  progressbar meter separator toolbar tablist tabpanel menu menubar tree blockquote generic code
  definition deletion directory emphasis feed insertion marquee math none presentation rowgroup
  scrollbar strong subscript superscript term time treegrid
  """

pub fn read_site(text: Str) -> List<Element> {
  rows = read_rows(:page, text, ["id", "role"])
  var places = Map<Text, Size>()
  for place, row in rows {
    id = row.required("id")
    if places.has(id) { fail row.problem(:duplicate_id(id)) }
    places[id] = place
  }

  var site = List<Element>()
  for row in rows { site.push(read_element(row, site, places)) }
  site
}

fn read_element(row: Row, above: [Element], places: Map<Text, Size>) -> Element {
  role = row.required("role").lower_ascii()
  kind = read_kind(row, role)
  parent = read_reference(row, "inside", places)
  if parent is some(place) and not is_still_open(above, place) {
    fail row.problem(:not_a_container(row.cell("inside")))
  }

  Element {
    id: row.cell("id"),
    role,
    name: row.cell("name"),
    kind,
    is_focusable: read_yes_or_no(row, "focusable") else is_among(role, control_roles),
    is_field: is_among(role, field_roles),
    is_item: is_among(role, item_roles),
    parent,
    dialog: if kind == :dialog {
      above.size
    } else if parent is some(place) {
      above[place].dialog
    } else {
      none
    },
    target: read_reference(row, "target", places),
  }
}

// An unknown role is refused, since a misspelled heading would silently lengthen every route.
fn read_kind(row: Row, role: Str) -> Kind {
  if role == "heading" {
    number = row.cell("level").to_int() else fail row.problem(:bad_level)
    return :heading(Level.of(number) else fail row.problem(:bad_level))
  }

  if role is "dialog" | "alertdialog" { return :dialog }
  if is_among(role, landmark_roles) { return :landmark }
  if is_among(role, control_roles) or is_among(role, other_roles) { return :plain }
  fail row.problem(:unknown_role(role))
}

fn is_among(role: Str, roles: Str) -> Bool { roles.words().list().has(role) }

fn read_reference(row: Row, column: Str, places: Map<Text, Size>) -> Size? {
  id = row.cell(column)
  if id.is_empty() { return none }
  places.get(id) else fail row.problem(:unknown_element(id))
}

fn read_yes_or_no(row: Row, column: Str) -> Bool? {
  match row.cell(column).lower_ascii() {
    "" => none
    "yes" | "da" | "true" => true
    "no" | "nu" | "false" => false
    else => fail row.problem(:not_yes_or_no(row.cell(column)))
  }
}

// In reading order, a container's contents come straight after it.
fn is_still_open(above: [Element], container: Size) -> Bool {
  var inner = Size.of(above.size - 1)
  while inner is some(place) {
    if place == container { return true }
    inner = above[place].parent
  }

  false
}

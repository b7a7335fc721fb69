// Loops and traps in generated logs. The proofs begin at a Session, so these tests begin at the
// sheets.
import ./draws { LapKey, OneOfFour, Press }
import ./findings { Finding, Mark, Stretch }
import ./fixtures { audit_of, form_sheet, short_log }

// On a field, H is typing.
type Struggle = Press where it is :tab | :escape | :next_pane | :heading

test "a dialog that never lets go is a trap just when two keys have tried it" (
  struggles: List<Struggle>,
) {
  site = "id;role;inside;target\nopen;button;;b0\nbox;dialog\nb0;textbox;box\nb1;textbox;box"
  var log = "time;key;element;speech\n0;;open\n1;Enter;b0\n", tabs = 0
  for struggle in struggles {
    if struggle == :tab { tabs += 1 }
    log.add("2;{struggle.label};b{tabs % 2}\n")
  }

  // Both controls are fields, so an Escape only tries the dialog if it follows another.
  var attempts = struggles.count(struggle => struggle == :next_pane)
  for at in 1..struggles.size {
    if struggles[at - 1] == :escape and struggles[at] == :escape { attempts += 1 }
  }

  expected: List<Mark> = if tabs < 2 { [] } else if attempts < 2 { [:focus_loop] } else { [:trap] }
  expect audit_of(site, log).findings.map(finding => finding.mark()) == expected
}

// Space is typing, and a row with no key is an announcement.
type FormKey = Press where it is :tab | :back_tab | :escape | :space | :no_key

test "a dialog that Escape closes has no failed attempt, however often its fields are left" (
  keys: List<FormKey>,
) {
  controls = ["street", "city", "save"]
  var line = ":open Enter:street Tab:city Tab:save Tab:street", at = 0, is_inside = true
  for key in keys {
    if key == :escape and not is_inside {
      line.add(" Esc:open Enter:street")
      (at, is_inside) = (0, true)
      continue
    }

    if key is :tab | :back_tab {
      at = (at + if key == :tab { 1 } else { 2 }) % 3
    }

    if key != :no_key { is_inside = key != :escape and controls[at] != "save" }
    line.add(" {key.label}:{controls[at]}")
  }

  findings = audit_of(form_sheet, short_log(line)).findings
  expect findings.any(finding => finding is :focus_loop(_))
  for finding in findings {
    if finding is :focus_loop(found) { expect found.failed_exits.is_empty() }
  }
}

type Item = radio | tab | menuitem | menuitemcheckbox | menuitemradio | treeitem | option | gridcell
type Few = Int where 0 <= it <= 2

test "a widget whose arrows go round its items neither traps the listener nor throws them" (
  item: Item,
  links_above: Few,
  more_items: Few,
  downs: List<Bool>,
) {
  count = more_items + 2
  var site = "id;role\n", log = "time;key;element;speech\n0;;item0\n", at = 0
  for link in 0..links_above { site.add("link{link};link\n") }
  for number in 0..count { site.add("item{number};{item.name}\n") }
  site.add("end;button\n")
  for is_down in downs {
    at = (at + if is_down { 1 } else { count - 1 }) % count
    log.add("0;{if is_down { "Down" } else { "Up" }};item{at}\n")
  }

  marks = audit_of(site, log).findings.map(finding => finding.mark())
  expect marks.all(mark => mark == :focus_loop)
}

type Several = Int where 1 <= it <= 3

// Each round goes through a banner's buttons to the link after it, and is pulled back.
test "a banner that holds the listener is judged alike wherever it is, from its second pull-back" (
  links_above: Few,
  buttons: Several,
  escapes_by_round: List<Few>,
  is_by_arrow: Bool,
) {
  var site = "id;role\n", line = ":b0"
  for link in 0..links_above { site.add("link{link};link\n") }
  for button in 0..buttons { site.add("b{button};button\n") }
  site.add("home;link\nend;link\n")

  // Lower down, a lap of one element has to be by Tab.
  key = if is_by_arrow and (buttons > 1 or links_above == 0) { "Down" } else { "Tab" }
  for escapes in escapes_by_round {
    for button in 1..buttons { line.add(" {key}:b{button}") }
    line.add(" {key}:home :b0{" Esc:b0".repeat(escapes)}")
  }

  findings = audit_of(site, short_log(line)).findings
  attempts = findings.filter_map(finding => {
    :focus_loop(found) = finding else return none
    found.failed_exits.size
  })

  rounds = escapes_by_round.size
  is_loop = rounds >= if links_above == 0 { 2 } else { 1 }
  expect attempts.size == if is_loop { 1 } else { 0 }
  expect attempts.all(count => count == escapes_by_round.sum(escapes => Int(escapes)))
  expect findings.count(finding => finding is :sudden_return(_))
    == if links_above == 0 { rounds } else { 0 }
}

data Stay { is_on_second_page: Bool, start: OneOfFour, moves: List<(LapKey, OneOfFour)> }

fn loops_and_returns(site: Str, line: Str) -> List<Finding> {
  audit_of(site, short_log(line)).findings.filter(finding => finding.mark() != :repeat)
}

// Each loop and sudden return, with its steps counted from `start`.
fn blame(site: Str, line: Str, start: Int) -> List<Text> {
  loops_and_returns(site, line).map(finding => {
    Stretch { from, to } = finding.stretch()
    exits = if finding is :focus_loop(found) { found.failed_exits } else { [] }
    "{finding.mark().name} {start + from}-{start + to} {exits.map(at => "{start + at}").join(",")}"
  })
}

test "each visit is judged as it would be on a site of that page alone" (stays: List<Stay>) {
  rows = "e0;link\n;e1;textbox\n;e2;link\n;e3;link"
  var line = ":Home/e0", expected = List<Text>()
  for stay in stays {
    visit = "e{stay.start} {stay.moves.map(((key, to)) => "{key.label}:e{to}").join(" ")}"
    expected += blame("page;id;role\n;{rows}", ":{visit}", line.words().list().size)
    line.add(" :{if stay.is_on_second_page { "B" } else { "A" }}/{visit} Click:Home/e0")
  }

  site = "page;id;role\nA;{rows}\nHome;e0;link\nB;{rows}"
  expect blame(site, line, 0) == expected
}

// The first control is a field, and there's another on the page and one in a dialog. Each has an
// option directly inside it, and one in a group.
const lists_sheet = """
  id;role;inside;target;level
  find;combobox
  find1;option;find
  find_group;group;find
  find2;option;find_group
  open;button;;city
  year;listbox;;end
  year1;option;year
  year_group;group;year
  year2;option;year_group
  send;button;;end
  end;link
  title;heading;;;2
  box;dialog;;open
  city;listbox;box
  city1;option;city
  city_group;group;city
  city2;option;city_group
  save;button;box;open
  """

type Control = find | open | year | send | end | city | save

type ListKey = Press
  where it is :tab | :tab_again | :back_tab | :escape | :enter | :click | :no_key | :space

// A key that goes to a control, or stays on one. Space is typing, which never moves.
data Motion { key: ListKey, to: Control?, is_grouped: Bool }

fn line_of(start: Control, motions: [Motion], names_options: Bool) -> Text {
  var line = "", control = start
  for motion in [Motion { key: :no_key, to: start, is_grouped: false }] + motions {
    if motion.key != :space { control = motion.to else control }
    is_field = control is :find | :year | :city
    option = "{control.name}{if motion.is_grouped { 2 } else { 1 }}"
    id = if is_field and names_options { option } else { "{control.name}" }
    if is_field and motion.key == :space { line.add(" Down:{id} H:{id} Up:{id}") }
    line.add(" {motion.key.label}:{id}")
  }

  line
}

test "loops and returns are the same whether a log names a field or what's inside it" (
  start: Control,
  motions: List<Motion>,
) {
  expect loops_and_returns(lists_sheet, line_of(start, motions, true))
    == loops_and_returns(lists_sheet, line_of(start, motions, false))
}

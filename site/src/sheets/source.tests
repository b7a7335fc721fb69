// The proofs begin at a Session. These tests begin at the sheets, with a made-up page and listener
// that share no code with the rules.
import ../rules/draws { Part, Parts, parts_sheet }
import ../rules/findings { Finding, Mark, Stretch }
import ../rules/fixtures { form_sheet, problem_of, short_log }
import ../rules/session { Step }
import ./sheet { Fault, Problem }

type Tenths = Int where 0 <= it <= 12
type Phrase = silence | one | other

data Row {
  gap: Tenths,
  has_key: Bool,
  phrase: Phrase,
  length: Tenths,
  stop: Tenths?,
  is_ignored: Bool,
}

fn seconds(tenths: Int) -> Text { "{tenths / 10},{tenths % 10}" }

test "the totals are those of playing the log a tenth of a second at a time" (rows: List<Row>) {
  var log = "time;key;element;speech;duration;stopped;ignore\n0;;e0\n", starts = List<Int>()
  for row in rows {
    start = (starts.last() else 0) + row.gap
    key = if row.has_key { "Space" } else { "" }
    speech = if row.phrase == :silence { "" } else { row.phrase.name }
    stopped = if row.stop is some(stop) { seconds(start + stop) } else { "" }
    log.add("{seconds(start)};{key};;{speech};{seconds(row.length)};{stopped};{row.is_ignored}\n")
    starts.push(start)
  }

  var speaking: Int? = none, furthest = Map<Phrase, (Int, Int)>(), heard = 0, repeated = 0
  for now in 0..(starts.last() else 0) + 12 {
    for at, row in rows {
      if starts[at] == now and row.has_key { speaking = none }
      if starts[at] == now and row.phrase != :silence { speaking = at }
    }

    at = speaking else continue
    (row, so_far) = (rows[at], now - starts[at])
    if row.is_ignored or so_far >= min(row.length, row.stop else row.length) { continue }
    heard += 100

    // How far a phrase has got is a fraction, since each row says it at a pace of its own.
    for ms in so_far * 100 + 1..=so_far * 100 + 100 {
      (part, whole) = furthest.get(row.phrase) else (0, 1)
      if ms * whole <= part * row.length * 100 {
        repeated += 1
      } else {
        furthest[row.phrase] = (ms, row.length * 100)
      }
    }
  }

  total = Source { page: parts_sheet([:link]), log }.audit().total()
  steps = rows.filter(row => not row.is_ignored)
  in_full = steps.sum(row => if row.phrase == :silence { 0 } else { row.length * 100 })
  expect (total.heard_ms, total.repeated_ms, total.cut_off_ms) == (heard, repeated, in_full - heard)
  expect total.keys == steps.count(row => row.has_key)
}

data Turn { deed: Deed, spot: Spot, asides: List<Deed> }

test "ignored rows that interrupt nothing leave the steps and findings as they'd be without them" (
  turns: List<Turn>,
) {
  header = "time;key;element;speech;duration;ignore\n"
  var plain = "{header}1;;e0\n", distracted = "{header}0;Enter;;e1;5;yes\n1;;e0\n"
  for at, turn in turns {
    row = "{at + 2};{turn.deed.pressed};e{turn.spot};e{turn.spot};0,5\n"
    plain.add(row)
    distracted.add(row)
    for aside in turn.asides { distracted.add("{at + 2},5;{aside.pressed};;e1;9;yes\n") }
  }

  page = parts_sheet([:link, :link, :field, :link])
  (without, among) = (Source { page, log: plain }.audit(), Source { page, log: distracted }.audit())
  expect among.session.ignored_rows == 1 + turns.sum(turn => turn.asides.size)
  expect among.session.steps.map(step => Step { ..step, stopped_ms: none }) == without.session.steps
  expect (among.heard_ms, among.repeated_ms) == (without.heard_ms, without.repeated_ms)
  expect (among.findings, among.total()) == (without.findings, without.total())
}

type Struggle = tab | escape | next_pane | typing

test "a dialog that never lets go is a trap just when two keys have tried it" (
  struggles: List<Struggle>,
) {
  page = "id;role;inside;target\nopen;button;;b0\nbox;dialog\nb0;textbox;box\nb1;textbox;box"
  var log = "time;key;element;speech\n0;;open\n1;Enter;b0\n", tabs = 0
  for struggle in struggles {
    if struggle == :tab { tabs += 1 }
    key = match struggle {
      :tab => "Tab"
      :escape => "Esc"
      :next_pane => "F6"
      :typing => "H"
    }

    log.add("2;{key};b{tabs % 2}\n")
  }

  // Both controls are fields, so an Escape only tries the dialog if it follows another.
  var attempts = struggles.count(struggle => struggle == :next_pane)
  for at in 1..struggles.size {
    if struggles[at - 1] == :escape and struggles[at] == :escape { attempts += 1 }
  }

  expected: List<Mark> = if tabs < 2 { [] } else if attempts < 2 { [:focus_loop] } else { [:trap] }
  expect Source { page, log }.audit().findings.map(finding => finding.mark()) == expected
}

type Gesture = tab | back_tab | escape | typing | hearing

test "a dialog that Escape closes has no failed attempt, however often its fields are left" (
  gestures: List<Gesture>,
) {
  controls = ["street", "city", "save"]
  var line = ":open Enter:street Tab:city Tab:save Tab:street", at = 0, is_inside = true
  for gesture in gestures {
    if gesture == :escape and not is_inside {
      line.add(" Esc:open Enter:street")
      (at, is_inside) = (0, true)
      continue
    }

    if gesture is :tab | :back_tab {
      at = (at + if gesture == :tab { 1 } else { 2 }) % 3
    }

    if gesture != :hearing { is_inside = gesture != :escape and controls[at] != "save" }
    key = match gesture {
      :tab => "Tab"
      :back_tab => "Shift+Tab"
      :escape => "Esc"
      :typing => "Space"
      :hearing => ""
    }

    line.add(" {key}:{controls[at]}")
  }

  findings = Source { page: form_sheet, log: short_log(line) }.audit().findings
  expect findings.any(finding => finding is :focus_loop(_))
  for finding in findings {
    if finding is :focus_loop(found) { expect found.failed_exits.is_empty() }
  }
}

fn marks_by_a_menu(line: Str) -> List<Mark> {
  page = "id;role\nlogo;link\npay;menuitem\nask;menuitem\nform;textbox"
  Source { page, log: short_log(line, is_silent: true) }.audit().findings
    .map(finding => finding.mark())
}

test "looking through a menu with both arrows, and then choosing from it, is no trap" {
  expect marks_by_a_menu(":logo Tab:pay Down:ask Down:pay Up:ask Up:pay Up:ask Enter:form")
    == [Mark.focus_loop]
}

test "a menu can still hold the listener, or throw them to the top" {
  expect marks_by_a_menu(":pay Down:ask Down:pay {each("Esc", "Shift+Tab")}:pay Esc:pay")
    == [Mark.trap]
  expect marks_by_a_menu(":pay Down:logo") == [Mark.sudden_return]
}

type Item = radio | tab | menuitem | menuitemcheckbox | menuitemradio | treeitem | option | gridcell
type Few = Int where 0 <= it <= 2

test "a widget whose arrows go round its items neither traps the listener nor throws them" (
  item: Item,
  links_above: Few,
  more_items: Few,
  downs: List<Bool>,
) {
  count = more_items + 2
  var page = "id;role\n", log = "time;key;element;speech\n0;;item0\n", at = 0
  for link in 0..links_above { page.add("link{link};link\n") }
  for number in 0..count { page.add("item{number};{item.name}\n") }
  page.add("end;button\n")
  for is_down in downs {
    at = (at + if is_down { 1 } else { count - 1 }) % count
    log.add("0;{if is_down { "Down" } else { "Up" }};item{at}\n")
  }

  marks = Source { page, log }.audit().findings.map(finding => finding.mark())
  expect marks.all(mark => mark == :focus_loop)
}

type Several = Int where 1 <= it <= 3

// Each round goes through a banner's buttons to the link after it, and is pulled back.
test "a banner that holds the listener is judged alike wherever it is, from its second pull-back" (
  links_above: Few,
  buttons: Several,
  escapes_by_round: List<Few>,
  is_by_arrow: Bool,
) {
  var page = "id;role\n", line = ":b0"
  for link in 0..links_above { page.add("link{link};link\n") }
  for button in 0..buttons { page.add("b{button};button\n") }
  page.add("home;link\nend;link\n")

  // Lower down, a lap of one element has to be by Tab.
  key = if is_by_arrow and (buttons > 1 or links_above == 0) { "Down" } else { "Tab" }
  for escapes in escapes_by_round {
    for button in 1..buttons { line.add(" {key}:b{button}") }
    line.add(" {key}:home :b0{" Esc:b0".repeat(escapes)}")
  }

  findings = Source { page, log: short_log(line) }.audit().findings
  attempts = findings.filter_map(finding => {
    :focus_loop(found) = finding else return none
    found.failed_exits.size
  })

  rounds = escapes_by_round.size
  is_loop = rounds >= if links_above == 0 { 2 } else { 1 }
  expect attempts.size == if is_loop { 1 } else { 0 }
  expect attempts.all(count => count == escapes_by_round.sum(escapes => Int(escapes)))
  expect findings.count(finding => finding is :sudden_return(_))
    == if links_above == 0 { rounds } else { 0 }
}

table Deed | pressed: Str {
  tab      | "Tab"
  tab_too  | "Tab"
  back_tab | "Shift+Tab"
  escape   | "Esc"
  home     | "Ctrl+Home"
  no_key   | ""
}

type Spot = Int where 0 <= it < 4
data Stay { is_on_second_page: Bool, start: Spot, deeds: List<(Deed, Spot)> }

// Each loop and sudden return, with its steps counted from `start`.
fn blame(source: Source, start: Int) -> List<Text> {
  source.audit().findings.filter(finding => finding.mark() != :repeat).map(finding => {
    Stretch { from, to } = finding.stretch()
    exits = if finding is :focus_loop(found) { found.failed_exits } else { [] }
    "{finding.mark().name} {start + from}-{start + to} {exits.map(at => "{start + at}").join(",")}"
  })
}

test "each visit is judged as it would be on a site of that page alone" (stays: List<Stay>) {
  rows = "e0;link\n;e1;textbox\n;e2;link\n;e3;link"
  var line = ":Home/e0", expected = List<Text>()
  for stay in stays {
    visit = "e{stay.start} {stay.deeds.map(((deed, to)) => "{deed.pressed}:e{to}").join(" ")}"
    alone = Source { page: "page;id;role\n;{rows}", log: short_log(":{visit}") }
    expected += blame(alone, line.words().list().size)
    line.add(" :{if stay.is_on_second_page { "B" } else { "A" }}/{visit} Click:Home/e0")
  }

  site = "page;id;role\nA;{rows}\nHome;e0;link\nB;{rows}"
  expect blame(Source { page: site, log: short_log(line) }, 0) == expected
}

// The first control is a field, and there's another on the page and one in a dialog. Each has an
// option directly inside it, and one in a group.
const lists_sheet = """
  id;role;inside;target;level
  find;combobox
  find1;option;find
  find_group;group;find
  find2;option;find_group
  open;button;;city
  year;listbox;;end
  year1;option;year
  year_group;group;year
  year2;option;year_group
  send;button;;end
  end;link
  title;heading;;;2
  box;dialog;;open
  city;listbox;box
  city1;option;city
  city_group;group;city
  city2;option;city_group
  save;button;box;open
  """

type Control = find | open | year | send | end | city | save
type Act = tab | tab_too | back_tab | escape | enter | click | no_key | typing
data Motion { act: Act, to: Control?, is_grouped: Bool }

table key_of(act: Act) -> Str {
  :tab or :tab_too => "Tab"
  :back_tab        => "Shift+Tab"
  :escape          => "Esc"
  :enter           => "Enter"
  :click           => "Click"
  :no_key          => ""
  :typing          => "Space"
}

// Each motion goes to a control, or stays on one.
fn loops_and_returns(start: Control, motions: [Motion], names_options: Bool) -> List<Finding> {
  var line = "", control = start
  for motion in [Motion { act: :no_key, to: start, is_grouped: false }] + motions {
    if motion.act != :typing { control = motion.to else control }
    is_field = control is :find | :year | :city
    option = "{control.name}{if motion.is_grouped { 2 } else { 1 }}"
    id = if is_field and names_options { option } else { "{control.name}" }
    if is_field and motion.act == :typing { line.add(" Down:{id} H:{id} Up:{id}") }
    line.add(" {key_of(motion.act)}:{id}")
  }

  audit = Source { page: lists_sheet, log: short_log(line) }.audit()
  audit.findings.filter(finding => finding.mark() != :repeat)
}

test "loops and returns are the same whether a log names a field or what's inside it" (
  start: Control,
  motions: List<Motion>,
) {
  expect loops_and_returns(start, motions, true) == loops_and_returns(start, motions, false)
}

// The reader's keys that go down the page and up it, beyond those that a route uses.
fn key_pairs() -> List<(Text, Text)> {
  by_kind = "A B C E F G I K L M N O P Q R S T U V W X 7 8 9".words().list()
  by_text: List<(Text, Text)> = [
    ("Right", "Left"),
    ("ArrowRight", "ArrowLeft"),
    ("Ctrl+Right", "Ctrl+Left"),
    ("Ctrl+Down", "Control + Up"),
    ("Ctrl+Alt+Down", "Ctrl+Alt+Up"),
    ("Ctrl+Alt+Right", "Ctrl+Alt+Left"),
    ("Page Down", "Page Up"),
    ("End", "Home"),
    ("NVDA+F3", "NVDA+Shift+F3"),
  ]
  by_kind.map(letter => ("{letter}", "Shift+{letter}")) + by_text
}

test "landing at the top is sudden after any key that goes down, and none that goes up" (
  parts: Parts,
) {
  page = parts_sheet([Part.link] + parts)
  for (down, up) in key_pairs() {
    log = "time;key;element;speech\n0;;e{parts.size}\n"
    going_up = Source { page, log: "{log}1;{up};e0" }.audit()
    expect going_up.findings.is_empty() and going_up.total().other_keys == 1
    going_down = Source { page, log: "{log}1;{down};e0" }.audit()
    expect going_down.findings.map(finding => finding.mark()) == [Mark.sudden_return]
  }
}

test "a page as long as a tax code is measured without a wait" {
  parts = [Part.title] + List.filled(60_000, Part.text) + [Part.link]
  audit = Source { page: parts_sheet(parts), log: "time;key;element;speech\n0;;e0" }.audit()
  expect audit.route(0, 60_000)?.hops.size == 2
}

test "a long page is measured without a wait, whatever it's made of" {
  role = each("link", "heading", "navigation", "dialog")
  var page = "id;role;level\n"
  for place in 0..60_000 { page.add("e{place};{role};2\n") }
  audit = Source { page, log: "time;key;element;speech\n0;;e0" }.audit()
  expect audit.route(1, 0)?.hops.size == if role == "dialog" { none } else { some(1) }
}

test "a long page that begins with dialogs is measured without a wait" {
  var page = "id;role\n"
  for place in 0..60_000 {
    page.add("e{place};{if place < 30_000 { "dialog" } else { "link" }}\n")
  }

  audit = Source { page, log: "time;key;element;speech\n0;;e0" }.audit()
  expect audit.route(59_999, 30_000)?.hops.size == 1
}

const full_source = Source {
  page: "id;role;name;level;inside;target;focusable\na;main;A;;;;\nb;heading;B;2;a;a;yes",
  log: "time;key;element;speech;duration;stopped\n0;;a;one;5;1\n2;Tab;b;two;5;3",
}

// Puts more columns at a sheet's end, with the same cells in each row.
fn with_columns(sheet: Sheet, names: Str, cells: Str) -> Source {
  lines = full_source.text_of(sheet).lines()
  text = "{lines[0]};{names}\n{lines[1..].map(line => "{line};{cells}").join("\n")}"
  if sheet == :page {
    Source { ..full_source, page: text }
  } else {
    Source { ..full_source, log: text }
  }
}

test "no column can be given twice, whatever its case or spacing" {
  sheet = each(Sheet.page, :log)
  for name in full_source.text_of(sheet).lines()[0].split(';') {
    source = with_columns(sheet, " {name.upper_ascii()}", "")
    fault = Fault.repeated_column(name.upper_ascii())
    expect problem_of(source.page, source.log) == Problem { sheet, line: 1, fault }
  }

  expect with_columns(sheet, "notes;notes", "a;b").audit() fails Problem {
    fault: :repeated_column("notes"),
    ..,
  }
}

test "columns with no name change nothing, whatever is in them" {
  source = with_columns(each(Sheet.page, :log), "; ", each(";", "x;y", "x;\n;;;;;;;note"))
  expect source.audit().session == full_source.audit().session
}

test "a column of notes is accepted, and is the only one that's unused" {
  sheet = each(Sheet.page, :log)
  source = with_columns(sheet, " Notă ;", "x;y")
  expect source.audit().session == full_source.audit().session
  expect source.unused() == [Unused { sheet, columns: ["Notă"] }]
}

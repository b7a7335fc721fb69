import ./findings { Mark }
import ../sheets/site_sheet { read_site }
import ./fixtures { session_of, shop, town_sheet, walk, walk_form }
import ./keys { Key }
import ./session { Step }

test "a stretch leaves out the step that it starts from, and a click isn't a key" {
  audit = Audit(walk("Tab:home Tab:news Space:news :home Click:pay Tab:legal"))
  expect audit.cost(Stretch { from: 0, to: 4 })
    == Cost { keys: 2, other_keys: 1, clicks: 1, heard_ms: 2000, repeated_ms: 1000 }
  expect audit.cost(Stretch { from: 2, to: 2 }) == Cost {}
  expect audit.total().keys == 4 and audit.total().heard_ms == 3000
}

test "a short cut joins the elements at a stretch's two ends" {
  audit = Audit(walk(":home Tab:news Tab:about Down:main Down:title Down:intro Down:basket"))
  expect audit.short_cut(Stretch { from: 1, to: 6 })?.hops
    == [Hop { from: Spot { place: 2 }, move: :next(:level(2)), to: Spot { place: 7 } }]
}

fn keys_on_form(from: Str, to: Str) -> Text {
  audit = Audit(walk_form(":{from} Click:{to}"))
  route = audit.short_cut(Stretch { from: 0, to: 1 }) else return "no route"
  route.hops.map(hop => Key.move(hop.move).label()).join(" ")
}

test "a route leaves a field before any key that the field would take" {
  expect keys_on_form("find", "title") == "Esc H"
  expect keys_on_form("name", "hint") == "Esc ↓"
  expect keys_on_form("street", "open") == "Esc Esc"
  expect keys_on_form("save", "open") == "Esc"
}

test "a route passes a field by an arrow, tabs out of one, and ends on reaching one" {
  expect keys_on_form("title", "hint") == "↓ ↓"
  expect keys_on_form("name", "cnp") == "Tab"
  expect keys_on_form("name", "name") == ""
}

test "Ctrl+Home is a move outside dialogs and fields, and nothing wraps" {
  expect keys_on_form("legal", "yes") == "Ctrl+Home"
  expect keys_on_form("save", "yes") == "Esc Ctrl+Home"
  expect keys_on_form("cnp", "yes") == "Esc Ctrl+Home"
  expect keys_on_form("yes", "legal") == "2 Tab Tab"
}

// The keys between two elements, each written like "Front/logo".
fn keys_in_town(from: Str, to: Str) -> Text {
  site = read_site(town_sheet) catch _ { panic("the town is well formed") }
  names = site.map(element => "{element.page}/{element.id}")
  (some(start), some(end)) = (names.find(from), names.find(to)) else panic("the town has both")
  audit = Audit(session_of(site, [Step { at_ms: 0, key: none, place: 0 }]))
  route = audit.route(start, end) else return "no route"
  route.hops.map(hop => Key.move(hop.move).label()).join(" ")
}

test "a route crosses pages by Enter, which can land inside a field" {
  keys = keys_in_town("Front/logo", "Form/send").words().list()
  expect keys.size == 7 and keys.count(key => key == "Enter") == 2
  expect keys_in_town("Front/logo", "Form/hint").words().list().size == 8
  expect keys_in_town("Front/legal", "Taxes/logo") == "Shift+Tab Enter"
  expect keys_in_town("Done/title", "Front/logo") == "Tab Enter"
}

test "every other move stays on its page, and so does Ctrl+Home" {
  expect keys_in_town("Taxes/legal", "Taxes/logo") == "Ctrl+Home"
  expect keys_in_town("Form/send", "Front/logo") == "Ctrl+Home Enter"
  expect keys_in_town("Form/send", "Done/title") == "no route"
}

test "in a dialog, Ctrl+Home is still just another command" {
  expect Audit(walk(":pay Enter:yes Ctrl+Home:box Esc:pay Ctrl+Home:menu")).total().other_keys == 1
}

test "findings are listed in the order that they began" {
  audit = Audit(walk(":home Tab:news Tab:about :home Tab:news Tab:about Tab:pears Tab:pears"))
  expect audit.findings.map(finding => finding.mark())
    == [Mark.sudden_return, Mark.repeat, Mark.focus_loop]
  expect audit.findings.map(finding => audit.cost(finding.stretch()).keys) == [2, 2, 1]
}

test "a trap is listed first, even if other findings took longer to hear" {
  way_down = ":home Tab:news Tab:about Tab:pears"
  audit = Audit(walk(":about {way_down} Tab:pears Esc:pears F6:pears Enter{way_down}"))
  listed = audit.worst_first()
  expect listed.map(finding => finding.mark())
    == [Mark.trap, :sudden_return, :repeat, :sudden_return]
  expect listed.map(finding => audit.cost(finding.stretch()).heard_ms) == [1500, 2000, 2000, 1500]
}

type KeyNumber = Int where 0 <= it < 8
type Place = Int where 0 <= it < 14

test "any log can be audited, and its loops don't overlap" (presses: List<(KeyNumber, Place)>) {
  names = ["Tab", "Tab", "Tab", "Shift+Tab", "Esc", "H", "Enter"]
  var steps: List<Step> = [Step { at_ms: 0, key: none, place: 0, speech: "0", length_ms: 150 }]
  for (number, place) in presses {
    key = names.get(number).map(name => Key.named(name))
    steps.push(Step { at_ms: steps.size * 100, key, place, speech: "{place}", length_ms: 150 })
  }

  audit = Audit(session_of(shop(), steps))
  expect audit.total().heard_ms == presses.size * 100 + 150
  var loops_end = 0
  for finding in audit.findings {
    expect finding.stretch().to <= presses.size
    if finding is :focus_loop(found) {
      expect loops_end <= found.first < found.last
      loops_end = found.last
    }
  }
}

// The first control, two in the middle and the last. So few make laps likely.
type Control = home | pears | pay | legal
data Tab { is_backward: Bool, passes: Control, ends_on: Control }

// Each loop, in words that don't depend on the numbers of its steps.
fn loop_shapes(audit: Audit) -> List<Text> {
  audit.findings.filter_map(finding => {
    :focus_loop(found) = finding else return none
    "{found.closing_host} {found.lap.is_whole_page} {found.failed_exits.size}"
  })
}

fn count_returns(audit: Audit) -> Int { audit.findings.count(found => found is :sudden_return(_)) }

test "a loop depends on where each Tab ended, and not on where the focus passed" (tabs: List<Tab>) {
  var direct = ":pay", winding = ":pay"
  for tab in tabs {
    key = if tab.is_backward { "Shift+Tab" } else { "Tab" }
    direct.add(" {key}:{tab.ends_on.name}")
    longer = "{winding} {key}:{tab.passes.name} :{tab.ends_on.name}"

    // A detour that throws the listener to the top is a finding of its own.
    if count_returns(Audit(walk(longer))) > count_returns(Audit(walk(winding))) {
      winding.add(" {key}:{tab.ends_on.name}")
    } else {
      winding = longer
    }
  }

  expect loop_shapes(Audit(walk(winding))) == loop_shapes(Audit(walk(direct)))
}

test "a Tab that's logged as arriving late is a sudden return only if it would be on time" {
  for from in shop() {
    for to in shop() {
      on_time = Audit(walk(":{from.id} Tab:{to.id}"))
      late = Audit(walk(":{from.id} Tab:{from.id} :{to.id}"))
      expect count_returns(late) == count_returns(on_time)
    }
  }
}

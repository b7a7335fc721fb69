import ./costs { cost_of, total_cost }
import ./findings { Mark }
import ./fixtures { session_of, shop, walk }
import ./keys { Key }
import ./session { Step }

test "findings are listed in the order that they began" {
  audit = Audit(walk(":home Tab:news Tab:about :home Tab:news Tab:about Tab:pears Tab:pears"))
  expect audit.findings.map(finding => finding.mark())
    == [Mark.sudden_return, Mark.repeat, Mark.focus_loop]
  expect audit.findings.map(finding => cost_of(audit, finding.stretch()).keys) == [2, 2, 1]
}

type KeyNumber = Int where 0 <= it < 8
type Place = Int where 0 <= it < 14

test "any log can be audited, and its loops don't overlap" (presses: List<(KeyNumber, Place)>) {
  names = ["Tab", "Tab", "Tab", "Shift+Tab", "Esc", "H", "Enter"]
  var steps: List<Step> = [Step { at_ms: 0, key: none, place: 0, speech: "0", length_ms: 150 }]
  for (number, place) in presses {
    key = names.get(number).map(name => Key.named(name))
    steps.push(Step { at_ms: steps.size * 100, key, place, speech: "{place}", length_ms: 150 })
  }

  audit = Audit(session_of(shop(), steps))
  expect total_cost(audit).heard_ms == presses.size * 100 + 150
  var loops_end = 0
  for finding in audit.findings {
    expect finding.stretch().to <= presses.size
    if finding is :focus_loop(found) {
      expect loops_end <= found.first < found.last
      loops_end = found.last
    }
  }
}

// The first control, two in the middle and the last. So few make laps likely.
type Control = home | pears | pay | legal
data Tab { is_backward: Bool, passes: Control, ends_on: Control }

// Each loop, in words that don't depend on the numbers of its steps.
fn loop_shapes(audit: Audit) -> List<Text> {
  audit.findings.filter_map(finding => {
    :focus_loop(found) = finding else return none
    "{found.closing_host} {found.lap.is_whole_page} {found.failed_exits.size}"
  })
}

fn count_returns(audit: Audit) -> Int { audit.findings.count(found => found is :sudden_return(_)) }

test "a loop depends on where each Tab ended, and not on where the focus passed" (tabs: List<Tab>) {
  var direct = ":pay", winding = ":pay"
  for tab in tabs {
    key = if tab.is_backward { "Shift+Tab" } else { "Tab" }
    direct.add(" {key}:{tab.ends_on.name}")
    longer = "{winding} {key}:{tab.passes.name} :{tab.ends_on.name}"

    // A detour that throws the listener to the top is a finding of its own.
    if count_returns(Audit(walk(longer))) > count_returns(Audit(walk(winding))) {
      winding.add(" {key}:{tab.ends_on.name}")
    } else {
      winding = longer
    }
  }

  expect loop_shapes(Audit(walk(winding))) == loop_shapes(Audit(walk(direct)))
}

test "a Tab that's logged as arriving late is a sudden return only if it would be on time" {
  for from in shop() {
    for to in shop() {
      on_time = Audit(walk(":{from.id} Tab:{to.id}"))
      late = Audit(walk(":{from.id} Tab:{from.id} :{to.id}"))
      expect count_returns(late) == count_returns(on_time)
    }
  }
}

import ./findings { Mark }
import ./fixtures { walk }

test "a stretch leaves out the step that it starts from, and a click isn't a key" {
  audit = Audit(walk("Tab:home Tab:news Space:news :home Click:pay Tab:legal"))
  expect cost_of(audit, Stretch { from: 0, to: 4 })
    == Cost { keys: 2, other_keys: 1, clicks: 1, heard_ms: 2000, repeated_ms: 1000 }
  expect cost_of(audit, Stretch { from: 2, to: 2 }) == Cost {}
  expect total_cost(audit).keys == 4 and total_cost(audit).heard_ms == 3000
}

test "in a dialog, Ctrl+Home is still just another command" {
  expect total_cost(Audit(walk(":pay Enter:yes Ctrl+Home:box Esc:pay Ctrl+Home:menu"))).other_keys
    == 1
}

test "a trap is listed first, even if other findings took longer to hear" {
  way_down = ":home Tab:news Tab:about Tab:pears"
  audit = Audit(walk(":about {way_down} Tab:pears Esc:pears F6:pears Enter{way_down}"))
  listed = worst_first(audit)
  expect listed.map(finding => finding.mark())
    == [Mark.trap, :sudden_return, :repeat, :sudden_return]
  expect listed.map(finding => cost_of(audit, finding.stretch()).heard_ms)
    == [1500, 2000, 2000, 1500]
}

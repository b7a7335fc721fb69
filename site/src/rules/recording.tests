import ./audit { Audit }
import ./costs { total_cost }
import ./draws { LapKey, OneOfFour, parts_sheet }
import ./fixtures { audit_of, shop }
import ./keys { Key }

const welcome = Step { at_ms: 1000, key: none, place: 1, speech: "welcome", length_ms: 4000 }

fn ignored(at_ms: Size, key: Key?, speech: Str) -> Entry {
  Entry {
    step: Step { at_ms, key, place: 1, speech, length_ms: speech.size * 100 },
    is_ignored: true,
  }
}

// The time heard, heard again and cut off.
fn times(log: [Entry]) -> (Int, Int, Int) {
  total = total_cost(Audit(without_ignored(shop(), log) else panic("the log has a step")))
  (total.heard_ms, total.repeated_ms, total.cut_off_ms)
}

test "an ignored row is counted as a row, and not as a step" {
  log = [ignored(0, :click, "notes"), Entry { step: welcome }, ignored(9000, none, "")]
  session = without_ignored(shop(), log) else panic("the log has a step")
  expect session.steps == [welcome] and session.ignored_rows == 2
  expect without_ignored(shop(), log[..1]) is none
}

test "an ignored key, click or announcement still interrupts the speech before it" {
  aside =
    each(ignored(2500, :next_pane, ""), ignored(2500, :click, ""), ignored(2500, none, "chat"))
  expect times([Entry { step: welcome }, aside, ignored(3000, :click, "")]) == (1500, 0, 2500)
}

test "an ignored row with no key and no speech interrupts nothing, and hides no interruption" {
  expect times([Entry { step: welcome }, ignored(2000, none, "")]) == (4000, 0, 0)
  silent = Entry { step: Step { at_ms: 2200, key: none, place: 2 } }
  log = [Entry { step: welcome }, ignored(2000, none, ""), silent, ignored(2500, none, "chat")]
  expect times(log) == (1500, 0, 2500)
}

test "speech ends at its logged stop or at an ignored row, whichever is first" {
  chat = ignored(2500, none, "chat")
  expect times([Entry { step: Step { ..welcome, stopped_ms: 2000 } }, chat]) == (1000, 0, 3000)
  expect times([Entry { step: Step { ..welcome, stopped_ms: 3000 } }, chat]) == (1500, 0, 2500)
}

test "of two rows at the same time, only the lower interrupts the other" {
  expect times([ignored(1000, none, "chat"), Entry { step: welcome }]) == (4000, 0, 0)
  expect times([Entry { step: welcome }, ignored(1000, none, "chat")]) == (0, 0, 4000)
}

test "words that an ignored row cut off, or spoke, are new when the site speaks them" {
  again = Entry { step: Step { ..welcome, at_ms: 9000 } }
  expect times([Entry { step: welcome }, ignored(2000, none, "welcome"), again])
    == (5000, 1000, 3000)
}

// A key and the element that it reaches, and the ignored keys that come after it.
data Turn { key: LapKey, to: OneOfFour, asides: List<LapKey> }

test "ignored rows that interrupt nothing leave the steps and findings as they'd be without them" (
  turns: List<Turn>,
) {
  header = "time;key;element;speech;duration;ignore\n"
  var plain = "{header}1;;e0\n", distracted = "{header}0;Enter;;e1;5;yes\n1;;e0\n"
  for at, turn in turns {
    row = "{at + 2};{turn.key.label};e{turn.to};e{turn.to};0,5\n"
    plain.add(row)
    distracted.add(row)
    for aside in turn.asides { distracted.add("{at + 2},5;{aside.label};;e1;9;yes\n") }
  }

  site = parts_sheet([:link, :link, :field, :link])
  (without, among) = (audit_of(site, plain), audit_of(site, distracted))
  expect among.session.ignored_rows == 1 + turns.sum(turn => turn.asides.size)
  expect among.session.steps.map(step => Step { ..step, stopped_ms: none }) == without.session.steps
  expect (among.heard_ms, among.repeated_ms) == (without.heard_ms, without.repeated_ms)
  expect (among.findings, total_cost(among)) == (without.findings, total_cost(without))
}

import ./audit { Audit }
import ./fixtures { shop }
import ./keys { Key }

const welcome = Step { at_ms: 1000, key: none, place: 1, speech: "welcome", length_ms: 4000 }

fn ignored(at_ms: Size, key: Key?, speech: Str) -> Entry {
  Entry {
    step: Step { at_ms, key, place: 1, speech, length_ms: speech.size * 100 },
    is_ignored: true,
  }
}

// The time heard, heard again and cut off.
fn times(log: [Entry]) -> (Int, Int, Int) {
  total = Audit(without_ignored(shop(), log) else panic("the log has a step")).total()
  (total.heard_ms, total.repeated_ms, total.cut_off_ms)
}

test "an ignored row is counted as a row, and not as a step" {
  log = [ignored(0, :click, "notes"), Entry { step: welcome }, ignored(9000, none, "")]
  session = without_ignored(shop(), log) else panic("the log has a step")
  expect session.steps == [welcome] and session.ignored_rows == 2
  expect without_ignored(shop(), log[..1]) is none
}

test "an ignored key, click or announcement still interrupts the speech before it" {
  aside =
    each(ignored(2500, :next_pane, ""), ignored(2500, :click, ""), ignored(2500, none, "chat"))
  expect times([Entry { step: welcome }, aside, ignored(3000, :click, "")]) == (1500, 0, 2500)
}

test "an ignored row with no key and no speech interrupts nothing, and hides no interruption" {
  expect times([Entry { step: welcome }, ignored(2000, none, "")]) == (4000, 0, 0)
  silent = Entry { step: Step { at_ms: 2200, key: none, place: 2 } }
  log = [Entry { step: welcome }, ignored(2000, none, ""), silent, ignored(2500, none, "chat")]
  expect times(log) == (1500, 0, 2500)
}

test "speech ends at its logged stop or at an ignored row, whichever is first" {
  chat = ignored(2500, none, "chat")
  expect times([Entry { step: Step { ..welcome, stopped_ms: 2000 } }, chat]) == (1000, 0, 3000)
  expect times([Entry { step: Step { ..welcome, stopped_ms: 3000 } }, chat]) == (1500, 0, 2500)
}

test "of two rows at the same time, only the lower interrupts the other" {
  expect times([ignored(1000, none, "chat"), Entry { step: welcome }]) == (4000, 0, 0)
  expect times([Entry { step: welcome }, ignored(1000, none, "chat")]) == (0, 0, 4000)
}

test "words that an ignored row cut off, or spoke, are new when the site speaks them" {
  again = Entry { step: Step { ..welcome, at_ms: 9000 } }
  expect times([Entry { step: welcome }, ignored(2000, none, "welcome"), again])
    == (5000, 1000, 3000)
}

// A slow, plain model of listening. The proofs begin at a Session, so this test begins at the
// sheets, and shares no code with the rules.
import ./costs { total_cost }
import ./fixtures { audit_of }

type Tenths = Int where 0 <= it <= 12
type Phrase = silence | one | other

data ModelRow {
  gap: Tenths,
  has_key: Bool,
  phrase: Phrase,
  length: Tenths,
  stop: Tenths?,
  is_ignored: Bool,
}

fn seconds(tenths: Int) -> Text { "{tenths / 10},{tenths % 10}" }

test "the totals are those of playing the log a tenth of a second at a time" (
  rows: List<ModelRow>,
) {
  var log = "time;key;element;speech;duration;stopped;ignore\n0;;e0\n", starts = List<Int>()
  for row in rows {
    start = (starts.last() else 0) + row.gap
    key = if row.has_key { "Space" } else { "" }
    speech = if row.phrase == :silence { "" } else { row.phrase.name }
    stopped = if row.stop is some(stop) { seconds(start + stop) } else { "" }
    log.add("{seconds(start)};{key};;{speech};{seconds(row.length)};{stopped};{row.is_ignored}\n")
    starts.push(start)
  }

  var speaking: Int? = none, furthest = Map<Phrase, (Int, Int)>(), heard = 0, repeated = 0
  for now in 0..(starts.last() else 0) + 12 {
    for at, row in rows {
      if starts[at] == now and row.has_key { speaking = none }
      if starts[at] == now and row.phrase != :silence { speaking = at }
    }

    at = speaking else continue
    (row, so_far) = (rows[at], now - starts[at])
    if row.is_ignored or so_far >= min(row.length, row.stop else row.length) { continue }
    heard += 100

    // How far a phrase has got is a fraction, since each row says it at a pace of its own.
    for ms in so_far * 100 + 1..=so_far * 100 + 100 {
      (part, whole) = furthest.get(row.phrase) else (0, 1)
      if ms * whole <= part * row.length * 100 {
        repeated += 1
      } else {
        furthest[row.phrase] = (ms, row.length * 100)
      }
    }
  }

  total = total_cost(audit_of("id;role\ne0;link", log))
  steps = rows.filter(row => not row.is_ignored)
  in_full = steps.sum(row => if row.phrase == :silence { 0 } else { row.length * 100 })
  expect (total.heard_ms, total.repeated_ms, total.cut_off_ms) == (heard, repeated, in_full - heard)
  expect total.keys == steps.count(row => row.has_key)
}

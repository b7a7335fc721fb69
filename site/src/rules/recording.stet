// The log as it was recorded, and the session that's left without the rows that are ignored.
import ./listening { heard_ms, interrupts }
import ./session { Session, Step, is_in_order }
import ./structure { Element }

// One row of the log. If it's ignored, it wasn't the site's doing.
pub data Entry { step: Step, is_ignored: Bool = false }

// The row of each step, among the rows before `end`.
spec fn counted_rows(log: [Entry], end: Int) -> [Int] {
  range_list(0, end).filter(at => not log[at].is_ignored)
}

// Returns none if the rows that are left don't make a session.
pub fn without_ignored(take site: List<Element>, log: [Entry]) -> Session? {
  spec rows = counted_rows(log, log.size)

  // One step is enough, in a log whose rows would all make a session.
  spec is_sound = is_in_order(log.map(entry => entry.step)) and every entry in log {
    entry.step.place < (old site).size and (entry.step.speech != "" or entry.step.length_ms == 0)
  }

  claim if is_sound { (result is none) == log.all(entry => entry.is_ignored) }

  // The steps are just the rows that aren't ignored, so no other key or speech can reach a figure
  // or a finding. Only a step's stop can differ from its row's.
  claim if result is some(session) {
    session.atlas.site == site and session.steps.size == rows.size and every at, row in rows {
      Step { ..session.steps[at], stopped_ms: log[row].step.stopped_ms } == log[row].step
    }
  }

  claim if result is some(session) { session.ignored_rows + rows.size == log.size }

  // A log that ignores nothing is left exactly as it was.
  claim if result is some(session) and not log.any(entry => entry.is_ignored) {
    session.steps == log.map(entry => entry.step)
  }

  // Ignoring a row never has the site charged for speech that the row interrupted.
  claim if result is some(session) and is_in_order(log.map(entry => entry.step)) {
    every at, row in rows { is_heard(log, row, heard_ms(session, at)) }
  }

  var steps = List<Step>()
  for at, entry in log {
    invariant steps.size == counted_rows(log, at).size
    invariant every number, row in counted_rows(log, at) { steps[number] == step_of(log, row) }

    if not entry.is_ignored { steps.push(step_of(log, at)) }
  }

  session = try Session.of(site, steps, ignored_rows: log.size - steps.size)
  prove every at, row in rows {
    if is_in_order(log.map(entry => entry.step)) { is_heard(log, row, heard_ms(session, at)) }
  } by {
    if is_in_order(log.map(entry => entry.step)) { hears_as_recorded(log, session, at) }
  }

  session
}

fn step_of(log: [Entry], at: Size) -> Step {
  Step { ..log[at].step, stopped_ms: stopped_ms(log, at) }
}

// An ignored row still silences the speech before it. No step will show that, so it's kept as a
// stop.
fn stopped_ms(log: [Entry], at: Size) -> Size? {
  said = log[at].step
  if said.speech.is_empty() { return said.stopped_ms }
  next = log[at + 1..].first_where(entry => interrupts(entry.step)) else return said.stopped_ms
  if not next.is_ignored { return said.stopped_ms }
  min(next.step.at_ms, said.stopped_ms else next.step.at_ms)
}

// The row's speech counts up to the first of its own end, its logged stop and the key or speech of
// any later row, whether or not that's ignored.
spec fn is_heard(log: [Entry], at: Int, ms: Int) -> Bool {
  if not (0 <= at < log.size) { return false }
  said = log[at].step
  ms <= said.length_ms
    and (if said.stopped_ms is some(stop) { said.at_ms + ms <= max(stop, said.at_ms) })
    and (every later in at + 1..log.size {
      next = log[later].step
      if next.key is not none or next.speech != "" { said.at_ms + ms <= next.at_ms }
    })
    and (ms == said.length_ms
      or (said.stopped_ms is some(stop) and said.at_ms + ms == max(stop, said.at_ms))
      or any later in at + 1..log.size {
        next = log[later].step
        (next.key is not none or next.speech != "") and said.at_ms + ms == next.at_ms
      })
}

proof fn hears_as_recorded(log: [Entry], session: Session, at: Size) {
  spec rows = counted_rows(log, log.size)

  require is_in_order(log.map(entry => entry.step))
  require at < rows.size and session.steps.size == rows.size
  require every number, row in rows { session.steps[number] == step_of(log, row) }

  claim is_heard(log, rows[at], heard_ms(session, at))

  spec row = rows[at]
  spec said = log[row].step
  spec ms = heard_ms(session, at)
  prove every one in 0..log.size {
    every other in one..log.size { log[one].step.at_ms <= log[other].step.at_ms }
  }

  // A later row that isn't ignored is a later step, and the other way round.
  prove every later in row + 1..log.size {
    log[later].is_ignored or any number in at + 1..rows.size { rows[number] == later }
  }

  prove every number in at + 1..rows.size { row < rows[number] < log.size }
  prove every later in row + 1..log.size {
    if not log[later].is_ignored and interrupts(log[later].step) {
      said.at_ms + ms <= log[later].step.at_ms
    }
  }

  prove every later in row + 1..log.size {
    if interrupts(log[later].step) { said.at_ms + ms <= log[later].step.at_ms }
  }
}

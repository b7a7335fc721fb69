// The log as it was recorded, and the session that's left without the rows that are ignored.
import ./listening { interrupts }
import ./session { Session, Step }
import ./structure { Element }

// One row of the log. If it's ignored, it wasn't the site's doing.
pub data Entry { step: Step, is_ignored: Bool = false }

// Returns none if the rows that are left don't make a session.
pub fn without_ignored(take site: List<Element>, log: [Entry]) -> Session? {
  var steps = List<Step>()
  for at, entry in log {
    if not entry.is_ignored {
      steps.push(Step { ..entry.step, stopped_ms: stopped_ms(log, at) })
    }
  }

  Session.of(site, steps, ignored_rows: log.size - steps.size)
}

// An ignored row still silences the speech before it. No step will show that, so it's kept as a
// stop.
fn stopped_ms(log: [Entry], at: Size) -> Size? {
  said = log[at].step
  if said.speech.is_empty() { return said.stopped_ms }
  next = log[at + 1..].first_where(entry => interrupts(entry.step)) else return said.stopped_ms
  if not next.is_ignored { return said.stopped_ms }
  min(next.step.at_ms, said.stopped_ms else next.step.at_ms)
}

// How much of each announcement was really heard.
import unicode
import ./session { Session, Step }

// A screen reader has one voice, and any key silences it.
pub fn interrupts(step: Step) -> Bool { step.key is not none or not step.speech.is_empty() }

pub fn heard_ms(session: Session, at: Size) -> Size {
  require at < session.steps.size
  spec said = session.steps[at]
  spec after = session.steps[at + 1..]

  // Speech never counts past its own end, a logged stop, a later key or later speech.
  claim result <= said.length_ms
  claim if said.stopped_ms is some(stop) { said.at_ms + result <= max(stop, said.at_ms) }
  claim every next in after {
    if next.key is not none or next.speech != "" { said.at_ms + result <= next.at_ms }
  }

  // It counts right up to the first of those.
  claim result == said.length_ms
    or (said.stopped_ms is some(stop) and said.at_ms + result == max(stop, said.at_ms))
    or any next in after {
      (next.key is not none or next.speech != "") and said.at_ms + result == next.at_ms
    }

  step = session.steps[at]
  var heard = step.length_ms
  if step.stopped_ms is some(stop) { heard = min(heard, max(stop - step.at_ms, 0)) }
  if session.steps[at + 1..].first_where(interrupts) is some(next) {
    heard = min(heard, next.at_ms - step.at_ms)
  }

  heard
}

// Splits a step's speech into the words that were heard and those that were cut off. A log doesn't
// time each word, so this takes the voice to be even, and is only for showing.
pub fn split_speech(step: Step, heard_ms: Size) -> (Text, Text) {
  if heard_ms >= step.length_ms { return (step.speech, "") }
  reached = step.speech.first_bytes(step.speech.size * heard_ms / step.length_ms + 1)
  end = reached.find_last(' ') else 0
  (step.speech[..end], step.speech[end..])
}

const words_a_minute = 180

// For speech whose length the log doesn't give.
pub fn estimated_ms(speech: Str) -> Size { unicode.words(speech).size * 60_000 / words_a_minute }

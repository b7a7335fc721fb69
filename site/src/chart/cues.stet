// A route as a script to perform.
import ../rules/announcements { hop_ms, hop_speech }
import ../rules/audit { Audit }
import ../rules/findings { Stretch }
import ../rules/keys { Key }
import ../rules/short_cuts { Route }
import ../rules/structure { Element }
import ./layout { Layout, Span }

pub data Cue {
  key: Key?,
  speech: Text,
  place: Size,
  span: Span,      // When it's heard.
  length_ms: Int,  // How long it would take in full, which sets the voice's pace.
}

pub fn of_stretch(audit: Audit, layout: Layout, stretch: Stretch) -> List<Cue> {
  var cues = List<Cue>()
  for at in stretch.from + 1..=stretch.to {
    step = audit.session.steps[at]
    cues.push(Cue {
      key: step.key,
      speech: step.speech,
      place: step.place,
      span: layout.spans[at],
      length_ms: step.length_ms,
    })
  }

  cues
}

pub fn of_route(
  audit: Audit,
  route: Route,
  start_ms: Int,
  role_text: fn(Element) -> Text,
) -> List<Cue> {
  var cues = List<Cue>(), start = start_ms
  for hop in route.hops {
    length_ms = hop_ms(audit, hop)
    span = Span { start, end: start + length_ms }
    cues.push(Cue {
      key: :move(hop.move),
      speech: hop_speech(audit, hop, role_text),
      place: hop.to.place,
      span,
      length_ms,
    })

    start += length_ms
  }

  cues
}

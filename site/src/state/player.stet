// Plays a way from A to B aloud, in real time.
import ../chart/cues { Cue }
import ../roles { role_text }
import ./cursors
import ./study
import ./timeline
import ./voice { Voice }

// Roughly how fast a browser's voice reads, erring on the slow side so that it finishes in time.
const usual_ms_a_letter = 90.0

pub type Way = taken | shortest

pub var way: Way? = none
pub var cue: Cue? = none

// What's playing would no longer be what's drawn. This also runs as the page opens, which has the
// browser load its voices in good time.
task stop_at_a_change {
  restart on cursors.stretch, timeline.axis
  stop()
}

pub action play(chosen: Way) {
  restart if running

  Voice.hush()
  @way = chosen
  script = cues_of(chosen)
  for at, next in script {
    if at > 0 {
      await sleep(Duration.from_ms(next.span.start - script[at - 1].span.end))
    }

    await perform(next)
  }

  (@way, @cue) = (none, none)
}

pub fn stop() {
  play.stop()
  Voice.hush()
  (@way, @cue) = (none, none)
}

fn cues_of(chosen: Way) -> List<Cue> {
  if chosen == :taken {
    return cues.of_stretch(study.audit, timeline.layout, cursors.stretch)
  }

  route = cursors.shortest else return []
  cues.of_route(study.audit, route, timeline.layout.span_of(cursors.stretch).start, role_text)
}

fn perform(next: Cue) {
  heard_ms = next.span.end - next.span.start
  @cue = next
  timeline.bring_into_view(next.span)
  if heard_ms == 0 { return }
  Voice.speak(next.speech, F64(next.speech.char_count()) * usual_ms_a_letter / F64(next.length_ms))
  await sleep(Duration.from_ms(heard_ms))
  Voice.hush()
}

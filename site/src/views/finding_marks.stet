// The findings as they're marked on the timeline.
import ../chart/shapes
import ../rules/findings { Finding }
import ../state/study
import ../state/timeline
import ./findings_list { MarkName }

live in_view = study.audit.findings.filter(
  finding => timeline.viewport.touches(timeline.layout.span_of(finding.stretch()))
)

pub view FindingLane() {
  <div class="finding-lane" aria-hidden="true">
    for at, finding in @in_view key at {
      (left, width) = timeline.viewport.clip(timeline.layout.span_of(finding.stretch()))
      <div class="ribbon mark-{finding.mark().name}" style.left="{left}%" style.width="{width}%">
        <p><MarkName mark={finding.mark()}/></p>
      </div>
    }
  </div>
}

// Colors the journey where it loops, and where it leaps to the top.
pub view FindingLines() {
  for at, finding in @in_view key at {
    <path class="line mark-{finding.mark().name}" d={line_of(finding)}/>
  }
}

fn line_of(finding: Finding) -> Text {
  match finding {
    :repeat(_) => ""
    :sudden_return(found) =>
      shapes.leap(study.audit, timeline.layout, timeline.viewport, found.step)
    :focus_loop(found) => {
      steps = List.filled_by(found.last - found.first + 1, at => Size(found.first + at))
      shapes.journey(study.audit, timeline.layout, timeline.viewport, steps)
    }
  }
}

// A pin for each attempt to leave that failed. These are often silent, so they have no bar.
pub view FailedExits() {
  for at, finding in @in_view key at {
    :focus_loop(found) = finding else continue
    for step in found.failed_exits {
      depth = shapes.depth(study.audit, study.audit.session.steps[step].place)
      <span
        class="failed-exit"
        class.hangs={depth < 20.0}
        aria-hidden="true"
        style.left="{timeline.viewport.percent(timeline.layout.spans[step].start)}%"
        style.top="{depth}%"
      >
        {study.audit.session.steps[step].key?.label() else ""}
      </span>
    }
  }
}

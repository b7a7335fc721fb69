// Where each announcement lies along the timeline.
import ../rules/audit { Audit }
import ../rules/findings { Stretch }

// Listening time puts the announcements end to end. Clock time keeps the pauses between them.
pub type Axis = listening | clock

pub data Span { start: Int, end: Int }
pub data Layout { spans: List<Span> }

pub fn Layout.new(audit: Audit, axis: Axis) -> Layout {
  claim result.spans.size == audit.heard_ms.size
  claim every at, span in result.spans { span.end - span.start == audit.heard_ms[at] }

  // Announcements never overlap, and in listening time nothing comes between them.
  claim every at in 1..result.spans.size { result.spans[at - 1].end <= result.spans[at].start }
  claim if axis == :listening {
    every at, span in result.spans { span.start == audit.heard_ms[..at].sum(ms => Int(ms)) }
  }

  steps = audit.session.steps
  var spans = List<Span>(), end = 0
  for at, step in steps {
    start = if axis == :clock { max(end, step.at_ms - steps[0].at_ms) } else { end }
    end = start + audit.heard_ms[at]
    spans.push(Span { start, end })
  }

  Layout { spans }
}

pub fn Layout.total_ms(self) -> Int { @spans.last()?.end else 0 }

pub fn Layout.span_of(self, stretch: Stretch) -> Span {
  Span { start: @spans[stretch.from].end, end: @spans[stretch.to].end }
}

// The step that's being spoken at a time, or was spoken last.
pub fn Layout.step_at(self, ms: Int) -> Size {
  max(@spans.partition_point(span => span.start <= ms) - 1, 0)
}

// A cursor stands where its step's speech ends, so that what's between two cursors is just what was
// heard on the way from one to the other.
pub fn Layout.cursor_near(self, ms: Int) -> Size {
  after = min(@spans.partition_point(span => span.end <= ms), @spans.size - 1)
  if after > 0 and ms - @spans[after - 1].end < @spans[after].end - ms { after - 1 } else { after }
}

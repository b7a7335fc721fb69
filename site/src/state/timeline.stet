// What the timeline is showing.
import ../chart/layout { Axis, Layout, Span }
import ../chart/shapes
import ../chart/viewport { Viewport }
import ./study

pub var axis = Axis.listening
pub live layout = Layout(study.audit, @axis)
pub var viewport = Viewport.whole(@layout.total_ms())
pub live steps_in_view = shapes.steps_in_view(@layout, @viewport)
pub var picked: Size = 0

pub fn start_over() {
  @picked = 0
  show_all()
}

pub fn pick(step: Size) {
  @picked = step
  @viewport.bring_into_view(@layout.spans[step])
}

pub fn show_all() { @viewport = Viewport.whole(@layout.total_ms()) }

pub fn set_axis(chosen: Axis) {
  @axis = chosen
  show_all()
}

pub fn follow(anchor: F64, scale: F64, drag: F64) { @viewport.follow(anchor, scale, drag) }
pub fn bring_into_view(span: Span) { @viewport.bring_into_view(span) }
pub fn frame(span: Span) { @viewport.frame(span) }

// The cursors as they stand on the timeline.
import ../state/cursors
import ../state/timeline

// `on.grab` is given the step of the other cursor, which stays put during the drag.
pub view CursorMarks(on.grab: Size) {
  live between = timeline.viewport.clip(timeline.layout.span_of(cursors.stretch))

  <div class="between" style.left="{@between.0}%" style.width="{@between.1}%"></div>
  <Cursor name="A" step={cursors.stretch.from} on.pointerdown={on.grab(cursors.stretch.to)}/>
  <Cursor name="B" step={cursors.stretch.to} on.pointerdown={on.grab(cursors.stretch.from)}/>
}

view Cursor(name: Str, step: Size, ...div) {
  <div
    class="cursor"
    aria-hidden="true"
    style.left="{timeline.viewport.percent(timeline.layout.spans[step].end)}%"
    ...
  >
    <b class="flag">{name}</b>
  </div>
}

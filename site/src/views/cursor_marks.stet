// The cursors as they stand on the timeline.
import ../state/cursors
import ../state/timeline

// `on.grab` is given the step of the other cursor, which stays put during the drag.
pub view CursorMarks(on.grab: Size) {
  live between = timeline.viewport.clip(timeline.layout.span_of(cursors.stretch))

  <div class="between" style.left="{@between.0}%" style.width="{@between.1}%"></div>
  <Cursor name="A" step={cursors.stretch.from} on.grab={on.grab(cursors.stretch.to)}/>
  <Cursor name="B" step={cursors.stretch.to} on.grab={on.grab(cursors.stretch.from)}/>
}

// Only the main button grabs it, since a context menu swallows the other's release.
view Cursor(name: Str, step: Size, on.grab) {
  live percent = timeline.viewport.percent(timeline.layout.spans[step].end)

  <div class="grip" aria-hidden="true" on.pointerdown={if event.button == 0 { on.grab() }}>
    <div class="cursor" style.left="{@percent}%"></div>
    <b class="flag" class.out-of-view={not (0.0 <= @percent <= 100.0)} style.--at="{@percent}%">
      {name}
    </b>
  </div>
}

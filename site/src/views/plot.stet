// The timeline itself: its lanes, and the gestures that zoom and drag them.
import messages
import extra/gestures
import ../chart/layout { Span }
import ../chart/shapes
import ../rules/findings { Stretch }
import ../state/cursors
import ../state/player
import ../state/study
import ../state/timeline
import ./cursor_marks { CursorMarks }
import ./finding_marks { FailedExits, FindingLane, FindingLines }
import ./format { clock_text }
import ./speech_lane { SpeechLane }

const double_tap_zoom = 4.0

table Say  | text: Literal? {
  label    | `Timeline. Plus and minus zoom, and the arrows move along it.`
  findings | `Findings`
  speech   | `Keys and speech`
}

Say is translated

live bands = if study.has_pages {
  shapes.page_bands(study.audit.pages)
} else {
  shapes.bands(study.audit.session.atlas.site)
}

// A cursor that's being dragged.
data Grip { other_step: Size, before: Stretch }

pub view Plot() {
  var pointers = gestures.Pointers.new()
  var taps = gestures.Taps.new()
  var grip: Grip? = none

  fn move(event: PointerEvent) {
    motion = @pointers.move(event) else return
    held = @grip else return follow(motion, event.width)
    ms = timeline.viewport.time_at(event.x / event.width)
    cursors.put(held.other_step, timeline.layout.cursor_near(ms))
  }

  fn lift(event: PointerEvent) {
    @grip = none
    if not @pointers.lift(event) { return }
    timeline.pick(timeline.layout.step_at(timeline.viewport.time_at(event.x / event.width)))
    if @taps.is_double(event) { timeline.follow(event.x / event.width, double_tap_zoom, 0.0) }
  }

  fn cancel(event: PointerEvent) {
    @pointers.cancel(event)
    if @grip.take() is some(held) { cursors.put(held.before.from, held.before.to) }
  }

  <div class="plot" class.has-pages={study.has_pages} style.--pages="{study.audit.pages.size}">
    <Gutter/>
    <div
      class="lanes"
      tabindex="0"
      role="group"
      aria-label={say(:label)}
      on.pointerdown={@pointers.press(event)}
      on.pointermove={move(event)}
      on.pointerup={lift(event)}
      on.pointercancel={cancel(event)}
      on.wheel={turn_wheel(event)}
      on.keydown={press_key(event)}
    >
      <FindingLane/>
      <PageMap/>
      <SpeechLane/>
      <Ticks/>
      <CursorMarks on.grab={@grip = Grip { other_step: value, before: cursors.stretch }}/>
    </div>
  </div>
}

fn follow(motion: gestures.Motion, width: F64) {
  timeline.follow(motion.x / width, motion.scale, motion.dx / width)
}

// A plain turn of the wheel is left to scroll the page.
fn turn_wheel(event: PointerEvent) {
  motion = gestures.wheel(event)
  if motion.scale == 1.0 and motion.dx.abs() <= motion.dy.abs() { return }
  event.prevent_default()
  follow(motion, event.width)
}

fn press_key(event: KeyEvent) {
  nominal_size = 1000.0
  motion = gestures.key(event, nominal_size, nominal_size) else return
  if motion.dy != 0.0 { return }
  event.prevent_default()
  follow(motion, nominal_size)
}

view Gutter() {
  <div class="gutter" aria-hidden="true">
    <p>{say(:findings)}</p>
    <div class="map">
      for at, band in @bands key at {
        <div class="band" style.top="{band.top}%" style.height="{band.height}%">
          <span>{band.name}</span>
        </div>
      }
    </div>
    <p>{say(:speech)}</p>
  </div>
}

view PageMap() {
  <div class="map">
    for at, band in @bands key at {
      <div class="band" style.top="{band.top}%" style.height="{band.height}%"></div>
    }
    <svg class="drawing" viewBox="0 0 100 100" preserveAspectRatio="none" aria-hidden="true">
      <path
        class="journey"
        d={shapes.journey(study.audit, timeline.layout, timeline.viewport, timeline.steps_in_view)}
      />
      if study.has_pages { <PageChanges/> }
      <FindingLines/>
      <ShortCut/>
    </svg>
    <FailedExits/>
    <Listener/>
  </div>
}

// The dashes can be too short to see, so a square marks each arrival too.
view PageChanges() {
  steps = timeline.steps_in_view.filter(step => study.audit.session.changes_page(step))
  leaps = steps.map(step => shapes.leap(study.audit, timeline.layout, timeline.viewport, step))

  <path class="page-change" d={leaps.join("")}/>
  <path class="arrival" d={shapes.points(study.audit, timeline.layout, timeline.viewport, steps)}/>
}

view Listener() {
  span = player.cue?.span else timeline.layout.spans[timeline.picked]
  place = player.cue?.place else study.audit.session.steps[timeline.picked].place

  <div
    class="listener screen-only"
    style.left="{timeline.viewport.percent((span.start + span.end) / 2)}%"
    style.top="{shapes.depth(study.audit, place)}%"
  ></div>
}

// The shortest way from A, and then a dotted line for the time that it would have saved.
view ShortCut() {
  route = cursors.shortest else return
  arrival = route.hops.last() else return
  span = timeline.layout.span_of(cursors.stretch)
  (left, width) = timeline.viewport.clip(Span { ..span, start: span.start + route.speech_ms })

  <path class="short-cut" d={shapes.short_cut(study.audit, timeline.viewport, route, span.start)}/>
  if width > 0.0 {
    <path class="saved" d="M{left} {shapes.depth(study.audit, arrival.to.place)}h{width}"/>
  }
}

view Ticks() {
  <div class="ticks" aria-hidden="true">
    for ms in timeline.viewport.ticks() {
      percent = timeline.viewport.percent(ms)
      <span class.at-edge={percent > 92.0} style.left="{percent}%">{clock_text(ms)}</span>
    }
  </div>
}

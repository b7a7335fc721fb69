// The timeline itself: its lanes, and the gestures that zoom and drag them.
import messages
import extra/gestures
import ../chart/shapes
import ../state/study
import ../state/timeline
import ./format { clock_text }
import ./speech_lane { SpeechLane }

table Say | text: Literal? {
  label   | `Timeline. Plus and minus zoom, and the arrows move along it.`
  speech  | `Keys and speech`
}

Say is translated

live bands = shapes.bands(study.audit.session.atlas.page)

pub view Plot() {
  var pointers = gestures.Pointers.new()

  <div class="plot">
    <Gutter/>
    <div
      class="lanes"
      tabindex="0"
      role="group"
      aria-label={say(:label)}
      on.pointerdown={@pointers.press(event)}
      on.pointermove={if @pointers.move(event) is some(motion) { follow(motion, event.width) }}
      on.pointerup={@pointers.lift(event)}
      on.pointercancel={@pointers.cancel(event)}
      on.wheel={turn_wheel(event)}
      on.keydown={press_key(event)}
    >
      <PageMap/>
      <SpeechLane/>
      <Ticks/>
    </div>
  </div>
}

fn follow(motion: gestures.Motion, width: F64) {
  timeline.follow(motion.x / width, motion.scale, motion.dx / width)
}

// A plain turn of the wheel is left to scroll the page.
fn turn_wheel(event: PointerEvent) {
  motion = gestures.wheel(event)
  if motion.scale == 1.0 and motion.dx.abs() <= motion.dy.abs() { return }
  event.prevent_default()
  follow(motion, event.width)
}

fn press_key(event: KeyEvent) {
  nominal_size = 1000.0
  motion = gestures.key(event, nominal_size, nominal_size) else return
  if motion.dy != 0.0 { return }
  event.prevent_default()
  follow(motion, nominal_size)
}

view Gutter() {
  <div class="gutter" aria-hidden="true">
    <div class="map">
      for at, band in @bands key at {
        <div class="band" style.top="{band.top}%" style.height="{band.height}%">
          <span>{band.name}</span>
        </div>
      }
    </div>
    <p>{say(:speech)}</p>
  </div>
}

view PageMap() {
  <div class="map">
    for at, band in @bands key at {
      <div class="band" style.top="{band.top}%" style.height="{band.height}%"></div>
    }
    <svg class="drawing" viewBox="0 0 100 100" preserveAspectRatio="none" aria-hidden="true">
      <path
        class="journey"
        d={shapes.journey(study.audit, timeline.layout, timeline.viewport, timeline.steps_in_view)}
      />
    </svg>
  </div>
}

view Ticks() {
  <div class="ticks" aria-hidden="true">
    for ms in timeline.viewport.ticks() {
      <span style.left="{timeline.viewport.percent(ms)}%">{clock_text(ms)}</span>
    }
  </div>
}

// The timeline's panel, and its toolbar.
import icons { Icon }
import messages
import ../state/study
import ../state/timeline
import ./caption { Caption }
import ./legend { Legend }
import ./plot { Plot }

table Say    | text: Literal? {
  title      | `The journey down the page`
  site_title | `The journey through the site`
  axis       | `Time axis`
  listening  | `Listening time`
  clock      | `With pauses`
  zoom_in    | `Zoom in`
  zoom_out   | `Zoom out`
  whole      | `Whole task`
}

Say is translated

pub view Stage() {
  <section id="stage" class="stage dark">
    <header>
      <h2>
        {say(if study.has_pages { :site_title } else { :title })}
      </h2>
      <div class="segmented screen-only" role="group" aria-label={say(:axis)}>
        <button aria-pressed={timeline.axis == :listening} on.click={timeline.set_axis(:listening)}>
          {say(:listening)}
        </button>
        <button aria-pressed={timeline.axis == :clock} on.click={timeline.set_axis(:clock)}>
          {say(:clock)}
        </button>
      </div>
      <ZoomButtons/>
    </header>
    <Plot/>
    <Legend/>
    <Caption/>
  </section>
}

view ZoomButtons() {
  <div class="zoom screen-only">
    <button
      id="zoom-out"
      class="icon"
      aria-label={say(:zoom_out)}
      data-tip={say(:zoom_out)}
      disabled={timeline.viewport.is_whole()}
      on.click={zoom(0.5)}
    >
      <Icon name={icons.zoom_out}/>
    </button>
    <button
      id="zoom-in"
      class="icon"
      aria-label={say(:zoom_in)}
      data-tip={say(:zoom_in)}
      disabled={timeline.viewport.is_closest()}
      on.click={zoom(2.0)}
    >
      <Icon name={icons.zoom_in}/>
    </button>
    <button on.click={timeline.show_all()}>{say(:whole)}</button>
  </div>
}

// At either limit, the button that was pressed is disabled and can't keep the focus.
fn zoom(scale: F64) {
  timeline.follow(0.5, scale, 0.0)
  if timeline.viewport.is_whole() { Window.focus("zoom-in") }
  if timeline.viewport.is_closest() { Window.focus("zoom-out") }
}

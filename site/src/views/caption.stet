// The announcement that's playing, or else the one that's picked on the timeline.
import icons { Icon }
import messages
import ../chart/cues { Cue }
import ../state/cursors
import ../state/player
import ../state/study
import ../state/timeline
import ./format { time_text }
import ./names { PageName }
import ./speech_lane { Speech }

table Say                           | text: Literal? {
  previous                          | `Previous step`
  next                              | `Next step`
  stop                              | `Stop`
  silence                           | `Nothing was spoken.`
  position(number: Int, count: Int) | `Step {number} of {count}`
  page(name: Text)                  | `page “{name}”`
  in_full(time: Text)               | `heard in full, {time}`
  cut_off(heard: Text, whole: Text) | `cut off after {heard} of {whole}`
  estimated                         | `estimated length`
  put(name: Text)                   | `Put {name} here`
}

Say is translated

live is_last = timeline.picked == study.audit.session.steps.size - 1

pub view Caption() {
  var is_on_stop = false

  // Stop goes when the voice does, whether or not it was pressed.
  task take_over_from_stop {
    run while @is_on_stop and player.cue is none

    focus_a_step_button()
    @is_on_stop = false
  }

  if player.cue is some(cue) {
    <Playing cue={cue} has_focus={edit @is_on_stop}/>
  } else {
    <Picked/>
  }
}

fn focus_a_step_button() {
  Window.focus(if @is_last { "previous-step" } else { "next-step" })
}

// At either end, the button that was pressed is disabled and can't keep the focus.
fn step_by(count: Int) {
  timeline.pick(timeline.picked + count)
  if timeline.picked == 0 or @is_last { focus_a_step_button() }
}

// This isn't a live region, or a screen reader would talk over the voice.
view Playing(cue: Cue, edit has_focus: Bool) {
  <div class="caption screen-only">
    <p class="words spoken">
      if cue.key is some(key) { <kbd>{key.label()}</kbd>" " }
      {cue.speech}
    </p>
    if study.has_pages {
      <PageName page={study.audit.session.atlas.site[cue.place].page}/>
    }
    <button on.click={player.stop()} on.focus={@has_focus = true} on.blur={@has_focus = false}>
      <Icon name={icons.square}/>{say(:stop)}
    </button>
  </div>
}

view Picked() {
  live step = study.audit.session.steps[timeline.picked]

  <div class="caption screen-only">
    <div class="buttons">
      <button
        id="previous-step"
        class="icon"
        aria-label={say(:previous)}
        disabled={timeline.picked == 0}
        on.click={step_by(-1)}
      >
        <Icon name={icons.chevron_left}/>
      </button>
      <button
        id="next-step"
        class="icon"
        aria-label={say(:next)}
        disabled={@is_last}
        on.click={step_by(1)}
      >
        <Icon name={icons.chevron_right}/>
      </button>
    </div>
    <div class="words" role="status">
      <p class="spoken">
        if @step.key is some(key) { <kbd>{key.label()}</kbd>" " }
        if @step.speech.is_empty() {
          <i>{say(:silence)}</i>
        } else {
          <Speech step={timeline.picked}/>
        }
      </p>
      <p class="note">{facts(timeline.picked).join(" · ")}</p>
    </div>
    <div class="buttons">
      <button on.click={cursors.put_a(timeline.picked)}>{say(:put("A"))}</button>
      <button on.click={cursors.put_b(timeline.picked)}>{say(:put("B"))}</button>
    </div>
  </div>
}

fn facts(at: Size) -> List<Text> {
  session = study.audit.session
  (step, heard_ms) = (session.steps[at], study.audit.heard_ms[at])
  var found: List<Text> = [say(:position(at + 1, session.steps.size))]
  if study.has_pages { found.push(say(:page(session.page_at(at)))) }
  found.push(session.element_at(at).label())
  if heard_ms < step.length_ms {
    found.push(say(:cut_off(time_text(heard_ms), time_text(step.length_ms))))
  } else if heard_ms > 0 {
    found.push(say(:in_full(time_text(heard_ms))))
  }

  if step.is_estimated { found.push(say(:estimated)) }
  found
}

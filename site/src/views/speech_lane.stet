// A bar for each announcement, which gains its key and its words as the zoom makes room for them.
import ../chart/shapes
import ../rules/listening { split_speech }
import ../state/study
import ../state/timeline

const most_labels = 60

pub view SpeechLane() {
  <div class="speech-lane" aria-hidden="true">
    <svg class="drawing" viewBox="0 0 100 100" preserveAspectRatio="none">
      <path
        class="heard"
        d={shapes.bars(timeline.layout, timeline.viewport, study.audit.heard_ms)}
      />
      <path
        class="repeated"
        d={shapes.bars(timeline.layout, timeline.viewport, study.audit.repeated_ms)}
      />
    </svg>
    for step in timeline.steps_in_view
        if study.audit.heard_ms[step] >= timeline.viewport.width / most_labels {
      <Label step={step}/>
    }
  </div>
}

view Label(step: Size) {
  (left, width) = timeline.viewport.clip(timeline.layout.spans[step])

  <div class="label" style.left="{left}%" style.width="{width}%">
    <b>{study.audit.session.steps[step].key?.label() else "·"}</b>
    <p><Speech step={step}/></p>
  </div>
}

// A step's words, with those that were cut off struck out.
pub view Speech(step: Size) {
  (heard, unheard) = split_speech(study.audit.session.steps[step], study.audit.heard_ms[step])

  {heard}
  if not unheard.is_empty() { <s>{unheard}</s> }
}

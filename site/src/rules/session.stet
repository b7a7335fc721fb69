// A test session: the site, and the log of what happened on it.
import ./atlas { Atlas }
import ./keys { Key }
import ./structure { Element }

// One row of the log. Times are from the start of the recording.
pub data Step {
  at_ms: Size,
  key: Key?,    // It's none if the page moved the focus, or spoke, by itself.
  place: Size,  // The element that the listener was on afterward.
  speech: Text = "",
  length_ms: Size = 0,         // How long the speech would take if nothing interrupted it.
  stopped_ms: Size? = none,    // When a logged stop, or an ignored row, silenced the speech.
  is_estimated: Bool = false,  // The log gave no length, so it was worked out from the words.
}

pub type Session {
  pub readonly atlas: Atlas,
  pub readonly steps: List<Step>,
  pub readonly ignored_rows: Size,
}
  claim not @steps.is_empty()
  claim every step in @steps { step.place < @atlas.site.size }
  claim is_in_order(@steps)
  claim every step in @steps { step.speech != "" or step.length_ms == 0 }

pub spec fn is_in_order(steps: [Step]) -> Bool {
  every later in 0..steps.size {
    every earlier in 0..later { steps[earlier].at_ms <= steps[later].at_ms }
  }
}

// Returns none unless there are steps, in order of time and all on the page, and silence takes no
// time.
pub fn Session.of(
  take site: List<Element>,
  take steps: List<Step>,
  ignored_rows: Size = 0,
) -> Session? {
  claim (result is not none)
    == (steps.size > 0 and is_in_order(steps) and every step in steps {
      step.place < site.size and (step.speech != "" or step.length_ms == 0)
    })

  claim if result is some(session) { session.atlas.site == site and session.steps == steps }
  claim if result is some(session) { session.ignored_rows == ignored_rows }

  if steps.is_empty() or steps.any(step => step.place >= site.size) { return none }
  if steps.any(step => step.speech.is_empty() and step.length_ms > 0) { return none }
  for at in 1..steps.size {
    if steps[at].at_ms < steps[at - 1].at_ms { return none }
  }

  Session { atlas: Atlas(site), steps, ignored_rows }
}

pub fn Session.element_at(self, step: Size) -> read Element { @atlas.site[@steps[step].place] }

// The field that the step's element is inside, or else that element. See hosts.stet.
pub fn Session.host_at(self, step: Size) -> Size { @atlas.hosts[@steps[step].place] }

pub fn Session.page_at(self, step: Size) -> Str { @element_at(step).page }

// The listener is on another page than they were a step ago, so a visit begins here.
pub fn Session.changes_page(self, step: Size) -> Bool {
  step > 0 and @page_at(step) != @page_at(step - 1)
}

// The steps from `first` to `last` are all on one page.
pub spec fn is_one_visit(session: Session, first: Int, last: Int) -> Bool {
  (site, steps) = (session.atlas.site, session.steps)
  0 <= first <= last < steps.size
    and every at in first..=last { site[steps[at].place].page == site[steps[first].place].page }
}

pub fn Session.stays_on_page(self, first: Size, last: Size) -> Bool {
  require first <= last < @steps.size
  claim result == is_one_visit(self, first, last)

  for at in first + 1..=last {
    if @page_at(at) != @page_at(first) { return false }
  }

  true
}

// This is false past the log's end.
pub fn Session.is_tab_at(self, step: Size) -> Bool {
  @steps.get(step)?.key is some(key) and key.is_tab()
}

// The last step before the next key. A page may move the focus a moment after a key is pressed, so
// that's the step which shows what came of it.
pub fn Session.settled(self, step: Size) -> Size {
  require step < @steps.size
  claim step <= result < @steps.size
  claim every between in step + 1..=result { @steps[between].key is none }
  claim result + 1 == @steps.size or @steps[result + 1].key is not none

  for next in step + 1..@steps.size {
    if @steps[next].key is not none { return next - 1 }
  }

  @steps.size - 1
}

// The listener stayed here until their next key, or the log's end.
pub fn Session.is_at_rest(self, step: Size) -> Bool {
  step + 1 >= @steps.size or @steps[step + 1].key is not none
}

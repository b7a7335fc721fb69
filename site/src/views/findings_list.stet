// The findings, each in words that a client can read, with the evidence for it.
import icons { Icon }
import locale
import messages
import ../rules/costs { cost_of, worst_first }
import ../rules/findings { Finding, Mark, Stretch }
import ../rules/loops { Loop }
import ../rules/session { Session }
import ../state/cursors
import ../state/study
import ../state/timeline
import ./format { keys_text, time_text }
import ./names { PageName }

const most_attempts_named = 6

table Say                             | text: Literal? {
  title                               | `Where the time went`
  nothing                             | `This session has no repeated blocks, loops or sudden returns.`
  overlap                             | `Findings can overlap, so their times don't add up.`
  repeat                              | `Repeated block`
  focus_loop                          | `Loop`
  trap                                | `Trap`
  sudden_return                       | `Thrown to the top`
  heard_before(count: Int, words: Text, step: Int) | `{count, plural, one {# announcement} other {# announcements}} in a row, beginning “{words}”, first heard from step {step}.`
  circled(name: Text)                 | `The focus came back round to “{name}”.`
  whole_page                          | `The focus came round the page.`
  no_trap(count: Int)                 | `The log shows {count, plural, =0 {no failed attempt} other {only one failed attempt}} to leave, so it isn't called a trap.`
  trapped(count: Int, attempts: Text) | `{count, plural, one {# attempt} other {# attempts}} to leave failed: {attempts}.`
  attempt(name: Text, step: Int)      | `{name} at step {step}`
  more(count: Int)                    | `{count} more`
  left_by(name: Text)                 | `The listener left with {name}.`
  left_by_mouse                       | `The way out was a mouse click.`
  moved_out                           | `The site moved the listener out.`
  never_left                          | `The log ends inside it.`
  lost(name: Text, step: Int)         | `The listener lost their place at “{name}”, at step {step}.`
  recovered(step: Int)                | `They were that far down again at step {step}.`
  left_page                           | `They left the page before getting that far down again.`
  never_recovered                     | `They never got that far again.`
}

Say is translated

pub view FindingsList() {
  <section class="panel">
    <h2>{say(:title)}</h2>
    <ol class="findings">
      for at, finding in worst_first(study.audit) key at {
        <li><Entry finding={finding}/></li>
      }
    </ol>
    <p class="note">
      {say(if study.audit.findings.is_empty() { :nothing } else { :overlap })}
    </p>
  </section>
}

view Entry(finding: Finding) {
  live cost = cost_of(study.audit, finding.stretch())

  <button
    class="plain finding mark-{finding.mark().name}"
    aria-current={cursors.stretch == finding.stretch()}
    on.click={show(finding)}
  >
    <span class="name">
      <MarkName mark={finding.mark()}/>
      if study.has_pages {
        for page in pages_in(study.audit.session, finding.stretch()) { " "<PageName page={page}/> }
      }
    </span>
    <span class="cost">"{keys_text(@cost.keys)} · {time_text(@cost.heard_ms)}"</span>
    <span class="evidence">{sentences(finding).map(sentence => say(sentence)).join(" ")}</span>
  </button>
}

// The pages that a stretch's steps are on, in order. Only a repeated block can have several.
fn pages_in(session: Session, stretch: Stretch) -> List<Text> {
  var pages = List<Text>()
  for at in stretch.from + 1..=stretch.to {
    if not pages.has(session.page_at(at)) { pages.push(session.page_at(at)) }
  }

  pages
}

fn show(finding: Finding) {
  stretch = finding.stretch()
  cursors.put(stretch.from, stretch.to)
  timeline.pick(stretch.from + 1)
  timeline.frame(timeline.layout.span_of(stretch))
  Window.scroll_into_view("stage")
}

pub view MarkName(mark: Mark) {
  match mark {
    :repeat => { <Icon name={icons.repeat}/><span>{say(:repeat)}</span> }
    :focus_loop => {
      <Icon name={icons.rotate_cw}/><span>{say(:focus_loop)}</span>
    }
    :trap => { <Icon name={icons.lock}/><span>{say(:trap)}</span> }
    :sudden_return => {
      <Icon name={icons.arrow_up_to_line}/><span>{say(:sudden_return)}</span>
    }
  }
}

fn sentences(finding: Finding) -> List<Say> {
  match finding {
    :repeat(block) => {
      words = study.audit.session.steps[block.first].speech
      [:heard_before(block.announcements, words, block.original + 1)]
    }
    :focus_loop(found) if found.lap.is_whole_page => [:whole_page]
    :focus_loop(found) => [
      :circled(study.audit.session.atlas.site[found.closing_host].label()),
      verdict(found),
      way_out(found),
    ]
    :sudden_return(found) => [
      :lost(study.audit.session.atlas.site[found.lost_host].label(), found.step + 1),
      match found.recovered {
        some(step) => :recovered(step + 1)
        none => if found.has_left_page { :left_page } else { :never_recovered }
      },
    ]
  }
}

fn verdict(found: Loop) -> Say {
  count = found.failed_exits.size
  if not found.is_trap() { return :no_trap(count) }
  var attempts = found.failed_exits[..min(count, most_attempts_named)].map(
    step => say(:attempt(key_name(step), step + 1))
  )
  if count > attempts.size { attempts.push(say(:more(count - attempts.size))) }
  :trapped(count, locale.list(attempts))
}

fn way_out(found: Loop) -> Say {
  match found.ending(study.audit.session) {
    :still_inside => :never_left
    :by_key(key) => :left_by(key.label())
    :by_click => :left_by_mouse
    :by_site => :moved_out
  }
}

fn key_name(step: Size) -> Text { study.audit.session.steps[step].key?.label() else "" }

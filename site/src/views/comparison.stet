// The route taken between the cursors, beside the shortest one.
import icons { Icon }
import messages
import widgets/range_slider { Range }
import ../rules/findings { Stretch }
import ../rules/keys { Key }
import ../rules/session { Session }
import ../state/cursors
import ../state/player { Way }
import ../state/study
import ./format { keys_text, rough_time_text, time_text }
import ./names { ElementName, PageName }
import ./route_steps { RouteSteps }

table Say                | text: Literal? {
  title                  | `From A to B`
  cursor(name: Text)     | `Cursor {name}`
  step(number: Int)      | `step {number}`
  taken                  | `The way taken`
  shortest               | `The shortest way`
  listen                 | `Listen`
  listen_taken           | `Listen to the way taken`
  listen_shortest        | `Listen to the shortest way`
  page_acted             | `no key`
  other_keys(count: Int) | `{count, plural, one {# key was} other {# keys were}} typing or another command, which the shortest way leaves out.`
  clicks(count: Int)     | `It also took {count, plural, one {# mouse click} other {# mouse clicks}}.`
  fewer_keys             | `The way taken has fewer keys because the listener did something that routes leave out.`
  same_element           | `Both cursors are on the same element.`
  no_route               | `The page's structure gives no way from A to B by keyboard.`
  no_route_in_site       | `The site's structure gives no way from A to B by keyboard.`
  estimate               | `The key count is exact. The time assumes that each announcement is heard to its end.`
}

Say is translated

live longer_ms = max(cursors.taken.heard_ms, cursors.shortest?.speech_ms else 0)

pub view Comparison() {
  <section class="panel comparison">
    <h2>{say(:title)}</h2>
    <div class="ends">
      <End name="A" step={cursors.stretch.from}/>
      <End name="B" step={cursors.stretch.to}/>
    </div>
    <CursorSlider/>
    <Taken/>
    <Shortest/>
  </section>
}

view End(name: Str, step: Size) {
  <p>
    <b class="flag">{name}</b>" "
    <span>
      if study.has_pages { <PageName page={study.audit.session.page_at(step)}/>" " }
      <ElementName element={study.audit.session.element_at(step)}/>
      <small class="muted">" · {say(:step(step + 1))}"</small>
    </span>
  </p>
}

// The slider counts steps from 1, as the page does, and keeps its own copy of the cursors.
view CursorSlider() {
  live numbers = Range { low: cursors.stretch.from + 1, high: cursors.stretch.to + 1 }
  var range = @numbers

  task follow_cursors {
    restart on @numbers
    @range = @numbers
  }

  <range_slider.Slider
    class="screen-only"
    aria-label={say(:title)}
    low_label={say(:cursor("A"))}
    high_label={say(:cursor("B"))}
    min={1}
    max={study.audit.session.steps.size}
    value={edit @range}
    on.input={cursors.put(@range.low - 1, @range.high - 1)}
  />
}

view Taken() {
  <div class="way taken">
    <Measure
      way={:taken}
      keys={cursors.taken.keys}
      ms={cursors.taken.heard_ms}
      time={time_text(cursors.taken.heard_ms)}
    />
    <ol class="runs">
      for at, run in runs(study.audit.session, cursors.stretch) key at {
        <li>
          if run.key is some(key) { <kbd>{key.label()}</kbd> } else { <i>{say(:page_acted)}</i> }
          if run.count > 1 { " ×{run.count}" }
        </li>
      }
    </ol>
    if cursors.taken.other_keys > 0 {
      <p class="note">{say(:other_keys(cursors.taken.other_keys))}</p>
    }
    if cursors.taken.clicks > 0 { <p class="note">{say(:clicks(cursors.taken.clicks))}</p> }
    if cursors.shortest is some(route) and cursors.taken.keys < route.hops.size {
      <p class="note">{say(:fewer_keys)}</p>
    }
  </div>
}

// One key, pressed some times in a row. No key means that the page acted by itself.
data Run { key: Key?, count: Int }

fn runs(session: Session, stretch: Stretch) -> List<Run> {
  var found = List<Run>()
  for step in session.steps[stretch.from + 1..stretch.to + 1] {
    if found.last() is some(run) and run.key == step.key {
      found[found.size - 1].count += 1
    } else {
      found.push(Run { key: step.key, count: 1 })
    }
  }

  found
}

view Shortest() {
  <div class="way shortest">
    if cursors.shortest is some(route) {
      <Measure
        way={:shortest}
        keys={route.hops.size}
        ms={route.speech_ms}
        time={rough_time_text(route.speech_ms)}
      />
      <RouteSteps route={route}/>
      <p class="note">
        {say(if route.hops.is_empty() { :same_element } else { :estimate })}
      </p>
    } else {
      <h3>{say(:shortest)}</h3>
      <p>
        {say(if study.has_pages { :no_route_in_site } else { :no_route })}
      </p>
    }
  </div>
}

view Measure(way: Way, keys: Int, ms: Int, time: Str) {
  <header>
    <h3>
      {say(if way == :taken { :taken } else { :shortest })}
    </h3>
    if ms > 0 { <ListenButton way={way}/> }
    <p class="cost"><b>{keys_text(keys)}</b>" · {time}"</p>
  </header>
  <div class="bar" style.width="{ms * 100 / max(@longer_ms, 1)}%"></div>
}

view ListenButton(way: Way) {
  live is_playing = player.way == way

  fn toggle() {
    if @is_playing { return player.stop() }
    player.play(way)
    Window.scroll_into_view("stage")
  }

  <button
    class="small screen-only"
    aria-label={say(if way == :taken { :listen_taken } else { :listen_shortest })}
    aria-pressed={@is_playing}
    on.click={toggle()}
  >
    <Icon name={if @is_playing { icons.square } else { icons.volume_2 }}/>{say(:listen)}
  </button>
}

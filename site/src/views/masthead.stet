import icons { Icon }
import locale
import messages
import ../state/loading
import ../state/opening
import ../state/study

table Say  | text: Literal? {
  name     | `The Long Way by Ear`
  sessions | `Session`
  before   | `Before repairs`
  after    | `After repairs`
  pages    | `Three pages`
  own      | `Yours`
  load     | `Load a session`
  print    | `Print`
}

Say is translated

// Stet draws its own notices, as when storage is full, and their button leaves nothing focused.
task take_over_from_a_notice {
  dismiss = "[role=alert] button"
  loop {
    await Window.wait_for_match(dismiss)
    if Window.find("{dismiss}, :focus", "").is_empty() { Window.focus("load") }
  }
}

pub view Masthead() {
  <header class="masthead">
    <p class="name"><Icon name={icons.ear}/>{say(:name)}</p>
    <div class="segmented screen-only" role="group" aria-label={say(:sessions)}>
      <button
        aria-pressed={study.origin == :sample(:before)}
        on.click={opening.open_sample(:before)}
      >
        {say(:before)}
      </button>
      <button aria-pressed={study.origin == :sample(:after)} on.click={opening.open_sample(:after)}>
        {say(:after)}
      </button>
      <button aria-pressed={study.origin == :sample(:pages)} on.click={opening.open_sample(:pages)}>
        {say(:pages)}
      </button>
      if not study.own_source.log.is_empty() {
        <button aria-pressed={study.origin is :own(_)} on.click={reopen_own()}>{say(:own)}</button>
      }
    </div>
    <OtherLanguage/>
    <button class="ghost screen-only wide-only" on.click={Window.print()}>
      <Icon name={icons.printer}/>{say(:print)}
    </button>
    <button id="load" class="primary screen-only" on.click={loading.begin()}>
      <Icon name={icons.folder_open}/>{say(:load)}
    </button>
  </header>
}

fn reopen_own() {
  opening.open_own(copy study.own_source) catch problem { loading.begin_mending(problem) }
}

// A static host goes by the document's name, and Stet's own server by the query.
view OtherLanguage() {
  if locale.language() == "ro" {
    <a class="button ghost screen-only" href="index.html?lang=en" lang="en">"English"</a>
  } else {
    <a class="button ghost screen-only" href="index.ro.html?lang=ro" lang="ro">"Română"</a>
  }
}

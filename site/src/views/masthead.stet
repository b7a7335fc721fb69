import icons { Icon }
import messages
import ../state/opening
import ../state/study

table Say  | text: Literal? {
  name     | `The Long Way by Ear`
  sessions | `Session`
  before   | `Before repairs`
  after    | `After repairs`
}

Say is translated

pub view Masthead() {
  <header class="masthead">
    <p class="name"><Icon name={icons.ear}/>{say(:name)}</p>
    <div class="segmented screen-only" role="group" aria-label={say(:sessions)}>
      <button aria-pressed={study.sample == :before} on.click={opening.open_sample(:before)}>
        {say(:before)}
      </button>
      <button aria-pressed={study.sample == :after} on.click={opening.open_sample(:after)}>
        {say(:after)}
      </button>
    </div>
  </header>
}

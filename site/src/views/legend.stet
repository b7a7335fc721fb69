import messages
import ../state/study

table Say     | text: Literal? {
  taken       | `Way taken`
  page_change | `Change of page`
  shortest    | `Shortest way from A to B`
  first_time  | `New speech`
  repeated    | `Heard before`
  hint        | `Drag A or B. Click to read. Double-click, pinch or Ctrl+scroll to zoom.`
}

Say is translated

pub view Legend() {
  <footer class="legend note">
    <span class="swatch way">{say(:taken)}</span>
    if study.has_pages { <span class="swatch new-page">{say(:page_change)}</span> }
    <span class="swatch short-way">{say(:shortest)}</span>
    <span class="swatch first-time">{say(:first_time)}</span>
    <span class="swatch again">{say(:repeated)}</span>
    <span class="hint screen-only">{say(:hint)}</span>
  </footer>
}

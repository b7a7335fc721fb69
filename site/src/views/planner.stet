// The shortest route between any two elements, whether or not the listener went to them.
import messages
import text_search
import extra/tree_view
import extra/viewers/trees
import widgets/combobox
import ../rules/structure { Element }
import ../state/study
import ./format { keys_text, time_text }
import ./route_steps { ElementName, RouteSteps, role_text }

const most_suggestions = 100

table Say           | text: Literal? {
  title             | `Any two controls`
  from              | `From`
  to                | `To`
  no_match          | `No element has that name.`
  about(time: Text) | `about {time}`
  no_route          | `The page's structure gives no way between these by keyboard.`
  structure         | `The page's structure`
  hint              | `Type a name above, or choose where to go in the page's structure.`
}

Say is translated

live elements = study.audit.session.atlas.site

pub view Planner() {
  var from: Size = study.audit.session.steps[0].place
  var to: Size = study.audit.session.steps.last()?.place else 0
  live route = study.audit.route(@from, @to)

  <section class="panel planner">
    <h2>{say(:title)}</h2>
    <div class="pickers">
      <Picker label={say(:from)} place={edit @from}/>
      <Picker label={say(:to)} place={edit @to}/>
    </div>
    <div class="answer" role="status">
      if @route is some(route) {
        <p class="cost">
          <b>{keys_text(route.hops.size)}</b>" · {say(:about(time_text(route.speech_ms)))}"
        </p>
        <RouteSteps route={route}/>
      } else {
        <p>{say(:no_route)}</p>
      }
    </div>
    <p class="note screen-only">{say(:hint)}</p>
    <Structure place={edit @to}/>
  </section>
}

view Picker(label: Str, edit place: Size) {
  // It's none unless a search is under way, so the field always goes back to what's chosen.
  var typed: Text? = none

  fn pick(chosen: Size) {
    @place = chosen
    @typed = none
  }

  <label>
    {label}
    <combobox.Combobox
      text={@typed else @elements[@place].label()}
      options={places_matching(@typed else "")}
      mode={:auto_highlight}
      no_options={say(:no_match)}
      aria-label={label}
      on.input={@typed = value}
      on.pick={pick(value)}
      on.blur={@typed = none}
    >
      view row(option) {
        <ElementName element={@elements[option]}/>" "
        <small class="muted">"#{@elements[option].id}"</small>
      }
    </combobox.Combobox>
  </label>
}

fn places_matching(query: Str) -> List<Size> {
  var places = List<Size>()
  for place, element in @elements {
    if text_search.contains("{element.name} {element.id}", query) { places.push(place) }
    if places.size == most_suggestions { break }
  }

  places
}

view Structure(edit place: Size) {
  // The tree scrolls the window to its selection, so it only shows one that was made in it.
  var clicked = ""
  live selected = if @clicked == @elements[@place].id { some(@clicked) } else { none }
  live outline = outline_of(@elements)
  live tree =
    tree_view.tree(@outline, selected: @selected, selects_branches: true, on.select: select(value))

  fn select(id: Str) {
    @clicked = id
    @place = @elements.find_where(element => element.id == id) else return
  }

  <tree_view.Rows class="structure screen-only" tree={@tree} label={say(:structure)}/>
}

fn outline_of(site: [Element]) -> trees.Tree {
  trees.from_records(
    site,
    element => trees.Item { id: element.id, label: element.label(), detail: role_text(element) },
    element => element.parent.map(parent => copy site[parent].id),
  )
}

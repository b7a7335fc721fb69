// The shortest route between any two elements, whether or not the listener went to them.
import messages
import text_search
import extra/tree_view
import extra/viewers/trees
import widgets/combobox
import ../roles { role_text }
import ../rules/short_cuts { route_between }
import ../rules/structure { Element }
import ../state/study
import ./format { keys_text, rough_time_text }
import ./names { ElementName, PageName }
import ./route_steps { RouteSteps }

const most_suggestions = 100

table Say          | text: Literal? {
  title            | `Any two controls`
  from             | `From`
  to               | `To`
  no_match         | `No element has that name.`
  no_route         | `The page's structure gives no way between these by keyboard.`
  structure        | `The page's structure`
  hint             | `Type a name above, or choose where to go in the page's structure.`
  no_route_in_site | `The site's structure gives no way between these by keyboard.`
  site_structure   | `The site's structure`
  site_hint        | `Type a name above, or choose where to go in the site's structure.`
}

Say is translated

live elements = study.audit.session.atlas.site

pub view Planner() {
  var from: Size = study.audit.session.steps[0].place
  var to: Size = study.audit.session.steps.last()?.place else 0
  live route = route_between(study.audit, @from, @to)

  <section class="panel planner">
    <h2>{say(:title)}</h2>
    <div class="pickers">
      <Picker label={say(:from)} place={edit @from}/>
      <Picker label={say(:to)} place={edit @to}/>
    </div>
    <div class="answer" role="status">
      if @route is some(route) {
        <p class="cost">
          <b>{keys_text(route.hops.size)}</b>" · {rough_time_text(route.speech_ms)}"
        </p>
        <RouteSteps route={route}/>
      } else {
        <p>
          {say(if study.has_pages { :no_route_in_site } else { :no_route })}
        </p>
      }
    </div>
    <p class="note screen-only">
      {say(if study.has_pages { :site_hint } else { :hint })}
    </p>
    <Structure place={edit @to}/>
  </section>
}

view Picker(label: Str, edit place: Size) {
  // It's none unless a search is under way, so the field always goes back to what's chosen.
  var typed: Text? = none

  fn pick(chosen: Size) {
    @place = chosen
    @typed = none
  }

  <label>
    {label}
    <combobox.Combobox
      text={@typed else full_name(@elements[@place])}
      options={places_matching(@typed else "")}
      mode={:auto_highlight}
      no_options={say(:no_match)}
      aria-label={label}
      on.input={@typed = value}
      on.pick={pick(value)}
      on.blur={@typed = none}
    >
      view row(option) {
        if study.has_pages { <PageName page={@elements[option].page}/>" " }
        <ElementName element={@elements[option]}/>" "
        <small class="muted">"#{@elements[option].id}"</small>
      }
    </combobox.Combobox>
  </label>
}

fn full_name(element: Element) -> Text {
  if study.has_pages { "{element.label()} · {element.page}" } else { element.label() }
}

// A page's name after an element's picks one copy of a menu out of many.
fn places_matching(query: Str) -> List<Size> {
  by_name = first_matches(query, element => "{element.name} {element.id}")
  if not by_name.is_empty() or not study.has_pages { return by_name }
  first_matches(query.replace(" ·", ""), element => "{element.label()} {element.page}")
}

fn first_matches(query: Str, text_of: fn(Element) -> Text) -> List<Size> {
  var places = List<Size>()
  for place, element in @elements {
    if text_search.contains(text_of(element), query) { places.push(place) }
    if places.size == most_suggestions { break }
  }

  places
}

view Structure(edit place: Size) {
  // The tree scrolls the window to its selection, so it only shows one that was made in it.
  var clicked = ""
  live selected = if @clicked == "{@place}" { some(@clicked) } else { none }
  live outline = outline_of(@elements)
  live tree =
    tree_view.tree(@outline, selected: @selected, selects_branches: true, on.select: select(value))

  fn select(id: Str) {
    @place = id.to_int() else return
    @clicked = id
  }

  <tree_view.Rows
    class="structure screen-only"
    tree={@tree}
    label={say(if study.has_pages { :site_structure } else { :structure })}
  />
}

data Branch { item: trees.Item, parent: Text? }

// Ids repeat from page to page, so the tree knows an element by its place.
fn outline_of(site: [Element]) -> trees.Tree {
  var branches = List<Branch>()
  for place, element in site {
    page = if study.has_pages { some("page {element.page}") } else { none }
    if page is some(id) and (place == 0 or site[place - 1].page != element.page) {
      branches.push(Branch { item: trees.Item { id, label: element.page }, parent: none })
    }

    item = trees.Item { id: "{place}", label: element.label(), detail: role_text(element) }
    parent = if element.parent is some(container) { some("{container}") } else { page }
    branches.push(Branch { item, parent })
  }

  trees.from_records(branches, branch => branch.item, branch => branch.parent)
}

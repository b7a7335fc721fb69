import messages
import ../rules/keys { Key }
import ../rules/short_cuts { Route }
import ../state/study
import ./names { ElementName, PageName }

table Say      | text: Literal? {
  leaves_field | `leaves the field`
  opens        | `opens`
}

Say is translated

// A route, key by key, so that someone can try it on the real page.
pub view RouteSteps(route: Route) {
  <ol class="route-steps">
    for at, hop in route.hops key at {
      element = study.audit.session.atlas.site[hop.to.place]
      has_arrived = study.audit.session.atlas.site[hop.from.place].page != element.page
      <li>
        <kbd>{Key.move(hop.move).label()}</kbd>" "
        if has_arrived {
          <i>{say(:opens)}</i>" "<PageName page={element.page}/>" "
        }
        <ElementName element={element}/>
        if hop.leaves_field() { " "<i>{say(:leaves_field)}</i> }
      </li>
    }
  </ol>
}

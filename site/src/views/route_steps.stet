import ../rules/audit { Route }
import ../rules/keys { Key }
import ../rules/structure { Element }
import ../state/study

// A route, key by key, so that someone can try it on the real page.
pub view RouteSteps(route: Route) {
  <ol class="route-steps">
    for at, hop in route.hops key at {
      element = study.audit.session.atlas.page.get(hop.to) else continue
      <li><kbd>{Key.move(hop.move).label()}</kbd>" "<ElementName element={element}/></li>
    }
  </ol>
}

pub view ElementName(element: Element) {
  <span>{element.label()}" "<small class="muted">{role_text(element)}</small></span>
}

pub fn role_text(element: Element) -> Text {
  if element.kind is :heading(level) { "h{level}" } else { element.role }
}

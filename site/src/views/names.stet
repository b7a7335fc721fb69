// An element's name and a page's, as every panel shows them.
import ../roles { role_text }
import ../rules/structure { Element }

pub view ElementName(element: Element) {
  <span>{element.label()}" "<small class="muted">{role_text(element)}</small></span>
}

pub view PageName(page: Str) {
  <b class="page-name">{page}</b>
}

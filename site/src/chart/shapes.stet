// The timeline's drawings, as SVG paths in a box of 100 by 100. One path holds any number of steps,
// which keeps a long session light.
import ../rules/announcements { hop_ms }
import ../rules/audit { Audit }
import ../rules/short_cuts { Route }
import ../rules/structure { Element, Page }
import ./layout { Layout, Span }
import ./viewport { Viewport }

// The steps in view, and one more on each side so that lines run off the edges.
pub fn steps_in_view(layout: Layout, viewport: Viewport) -> List<Size> {
  first = max(layout.spans.partition_point(span => span.end < viewport.start) - 1, 0)
  end = min(layout.step_at(viewport.end()) + 2, layout.spans.size)
  List.filled_by(end - first, at => Size(first + at))
}

// How far down the drawing an element is, as a percentage. Each page gets the same height, so that
// a short one has room for its label.
pub fn depth(audit: Audit, place: Size) -> F64 {
  number = audit.pages.partition_point(later => later.first <= place) - 1
  (page, height) = (audit.pages[number], 100.0 / F64(audit.pages.size))
  F64(number) * height + (F64(place - page.first) + 0.5) * height / F64(page.count)
}

fn x_at(viewport: Viewport, ms: Int) -> Text { viewport.percent(ms).to_fixed(2) }

// The listener's way through the site: level while an element is spoken, upright for a move, and
// broken at a change of page.
pub fn journey(audit: Audit, layout: Layout, viewport: Viewport, steps: [Size]) -> Text {
  var path = ""
  for step in steps {
    span = layout.spans[step]
    (x, y) = (x_at(viewport, span.start), depth(audit, audit.session.steps[step].place).to_fixed(2))
    if path.is_empty() {
      path.add("M{x} {y}")
    } else {
      path.add(if audit.session.changes_page(step) { "H{x}M{x} {y}" } else { "H{x}V{y}" })
    }
  }

  if steps.last() is some(last) { path.add("H{x_at(viewport, layout.spans[last].end)}") }
  path
}

// The same for a route that wasn't taken, had it been begun at `start_ms`.
pub fn short_cut(audit: Audit, viewport: Viewport, route: Route, start_ms: Int) -> Text {
  first = route.hops.first() else return ""
  var path = "M{x_at(viewport, start_ms)} {depth(audit, first.from.place).to_fixed(2)}"
  var ms = start_ms
  for hop in route.hops {
    ms += hop_ms(audit, hop)
    path.add("V{depth(audit, hop.to.place).to_fixed(2)}H{x_at(viewport, ms)}")
  }

  path
}

// Just the move that a step made.
pub fn leap(audit: Audit, layout: Layout, viewport: Viewport, step: Size) -> Text {
  from = depth(audit, audit.session.steps[step - 1].place)
  to = depth(audit, audit.session.steps[step].place)
  "M{x_at(viewport, layout.spans[step].start)} {from.to_fixed(2)}V{to.to_fixed(2)}"
}

// A point where each of the steps begins, which a line's cap can turn into a mark.
pub fn points(audit: Audit, layout: Layout, viewport: Viewport, steps: [Size]) -> Text {
  var path = ""
  for step in steps {
    y = depth(audit, audit.session.steps[step].place).to_fixed(2)
    path.add("M{x_at(viewport, layout.spans[step].start)} {y}h0")
  }

  path
}

// A bar for the first part of each step's speech, with a hairline before the next.
pub fn bars(layout: Layout, viewport: Viewport, lengths_ms: [Size]) -> Text {
  var path = ""
  for step in steps_in_view(layout, viewport) {
    if lengths_ms[step] == 0 { continue }
    start = layout.spans[step].start
    (left, right) = (viewport.percent(start), viewport.percent(start + lengths_ms[step]))
    gap = min(0.15, (right - left) / 4.0)
    path.add("M{(left + gap).to_fixed(2)} 0V100H{right.to_fixed(2)}V0Z")
  }

  path
}

// A page or a part of one, with its top and its height as percentages.
pub data Band { name: Text, top: F64, height: F64 }

pub fn page_bands(pages: [Page]) -> List<Band> {
  height = 100.0 / F64(pages.size)
  List.filled_by(pages.size, at => Band { name: pages[at].name, top: F64(at) * height, height })
}

// A band for each outermost landmark or dialog, and a nameless one for whatever lies between them.
pub fn bands(site: [Element]) -> List<Band> {
  row_height = 100.0 / F64(site.size)
  var owners = List<Size?>(), found = List<Band>()
  for place, element in site {
    var owner = if element.parent is some(parent) { owners[parent] } else { none }
    if element.kind == :dialog or (owner is none and element.kind == :landmark) { owner = place }
    if place == 0 or owner != owners[place - 1] {
      name = if owner is some(at) { site[at].label() } else { "" }
      found.push(Band { name, top: F64(place) * row_height, height: 0.0 })
    }

    found[found.size - 1].height += row_height
    owners.push(owner)
  }

  found
}

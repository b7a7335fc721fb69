// The keys that move a listener through a site, and where the site's structure lets each one go.
import ./structure { Element, Layer, Level }

// What a key looks for.
pub type Stop = element | control | heading | landmark | level(Level)
pub type Move = next(Stop) | previous(Stop) | enter | escape | top

// The commoner keys come first, so that they win a tie between routes.
pub const all_moves: List<Move> = [
  :next(:control), :next(:heading), :next(:landmark), :next(:element), :enter, :escape,
  :previous(:control), :previous(:heading), :previous(:landmark), :previous(:element),
  :next(:level(1)), :next(:level(2)), :next(:level(3)),
  :next(:level(4)), :next(:level(5)), :next(:level(6)),
  :previous(:level(1)), :previous(:level(2)), :previous(:level(3)),
  :previous(:level(4)), :previous(:level(5)), :previous(:level(6)),
  :top,
]

// A modal dialog hides the page behind it, and is hidden until something opens it. So a key only
// finds elements that are on the listener's page and in the same dialog, or in none if the listener
// is in none.
pub fn Stop.finds(self, element: Element, from: Element) -> Bool {
  claim result
    == (element.page == from.page and element.dialog == from.dialog and looks_for(self, element))

  element.dialog == from.dialog and @suits(element) and element.page == from.page
}

fn Stop.suits(self, element: Element) -> Bool {
  claim result == looks_for(self, element)

  match self {
    :element => true
    :control => element.is_focusable
    :heading => element.kind is :heading(_)
    :landmark => element.kind == :landmark
    :level(level) => element.kind == :heading(level)
  }
}

// The keys that stop at an element. The definitions here never call the code that they judge.
pub spec fn looks_for(stop: Stop, element: Element) -> Bool {
  stop == :element
    or (element.is_focusable and stop == :control)
    or (element.kind == :landmark and stop == :landmark)
    or (element.kind is :heading(level) and (stop == :heading or stop == :level(level)))
}

spec fn can_stop_at(site: [Element], from: Int, stop: Stop, place: Int) -> Bool {
  0 <= from < site.size
    and 0 <= place < site.size
    and site[place].page == site[from].page
    and site[place].dialog == site[from].dialog
    and looks_for(stop, site[place])
}

// The definition of an allowed move. A key goes to the nearest element that it finds, and never
// wraps round the end of the page. Enter and Escape go only where the site says that they do.
// Outside dialogs, Ctrl+Home goes to the page's first element that's in none. Every move stays on
// its page, apart from Enter on an element that opens another.
pub spec fn allows(site: [Element], from: Int, move: Move, to: Int) -> Bool {
  if not (0 <= from < site.size and 0 <= to < site.size) { return false }
  dialog = site[from].dialog
  match move {
    :next(stop) => from < to
      and can_stop_at(site, from, stop, to)
      and every between in from + 1..to { not can_stop_at(site, from, stop, between) }
    :previous(stop) => to < from
      and can_stop_at(site, from, stop, to)
      and every between in to + 1..from { not can_stop_at(site, from, stop, between) }
    :enter => site[from].kind != :dialog
      and site[from].target is some(target)
      and target == to
      and site[to].page == (site[from].opens else site[from].page)
    :escape => dialog is some(box)
      and box < site.size
      and site[box].target is some(target)
      and target == to
      and site[to].page == site[from].page
    :top => dialog is none and is_first_stop(site, site[from].page, :element, to)
  }
}

// The place is the first on that page, outside its dialogs, that the key would stop at.
pub spec fn is_first_stop(site: [Element], page: Text, stop: Stop, place: Int) -> Bool {
  is_page_stop(site, page, stop, place)
    and every above in 0..place { not is_page_stop(site, page, stop, above) }
}

pub spec fn is_page_stop(site: [Element], page: Text, stop: Stop, place: Int) -> Bool {
  0 <= place < site.size
    and site[place].page == page
    and site[place].dialog is none
    and looks_for(stop, site[place])
}

pub fn destination(site: [Element], from: Size, move: Move) -> Size? {
  require from < site.size
  claim if result is some(to) { allows(site, from, move, to) }
  claim every to: Size {
    if allows(site, from, move, to) { result == to }
  }

  // A key that finds nothing has passed nothing over.
  claim if result is none {
    every place in 0..site.size {
      match move {
        :next(stop) => place <= from or not can_stop_at(site, from, stop, place)
        :previous(stop) => place >= from or not can_stop_at(site, from, stop, place)
        else => true
      }
    }
  }

  here = site[from]
  match move {
    :next(stop) => for to in from + 1..site.size {
      if stop.finds(site[to], here) { return to }
    }
    :previous(stop) => for to in reverse 0..from {
      if stop.finds(site[to], here) { return to }
    }
    :enter => if here.kind != :dialog { return target_of(site, from, here.opens else here.page) }
    :escape => return target_of(site, try here.dialog, here.page)
    :top => if here.dialog is none {
      return site.find_where(element => element.dialog is none and element.page == here.page)
    }
  }

  none
}

// The place is where the page allows the move to go, or none if it allows it nowhere.
pub spec fn is_destination(site: [Element], from: Int, move: Move, place: Size?) -> Bool {
  (if place is some(to) { allows(site, from, move, to) }) and every to: Size {
    if allows(site, from, move, to) { place == to }
  }
}

// A move's destination from every place. Scanning from each in turn is too slow for a long page.
pub fn destinations(site: [Element], move: Move) -> List<Size?> {
  claim result.size == site.size
  claim every from in 0..site.size { is_destination(site, from, move, result[from]) }

  match move {
    :next(stop) => stops_below(site, stop)
    :previous(stop) => stops_above(site, stop)
    :top => {
      starts = first_stops(site, :element)
      site.map(element => if element.dialog is none { starts.get(element.page) } else { none })
    }
    else => List.filled_by(site.size, from => destination(site, from, move))
  }
}

fn stops_below(site: [Element], stop: Stop) -> List<Size?> {
  claim result.size == site.size
  claim every from in 0..site.size { is_destination(site, from, :next(stop), result[from]) }

  var found: List<Size?> = List.filled(site.size, none)
  var nearest = Map<Layer, Size>()
  for from in reverse 0..site.size {
    // `nearest` holds the first stop that's below here, for each layer that has one.
    invariant every done in from..site.size { is_destination(site, done, :next(stop), found[done]) }

    invariant every layer, to in nearest {
      from <= to < site.size and site[to].layer() == layer and looks_for(stop, site[to])
    }

    invariant every other in from..site.size {
      if looks_for(stop, site[other]) {
        nearest.get(site[other].layer()) is some(to) and to <= other
      }
    }

    layer = site[from].layer()
    found[from] = nearest.get(layer)
    if stop.suits(site[from]) { nearest[layer] = from }
  }

  found
}

fn stops_above(site: [Element], stop: Stop) -> List<Size?> {
  claim result.size == site.size
  claim every from in 0..site.size { is_destination(site, from, :previous(stop), result[from]) }

  var found = List<Size?>(), nearest = Map<Layer, Size>()
  for from, element in site {
    invariant every layer, to in nearest {
      to < from and site[to].layer() == layer and looks_for(stop, site[to])
    }

    invariant every other in 0..from {
      if looks_for(stop, site[other]) {
        nearest.get(site[other].layer()) is some(to) and other <= to
      }
    }

    layer = element.layer()
    found.push(nearest.get(layer))
    if stop.suits(element) { nearest[layer] = from }
  }

  found
}

// The map has the first stop of each page that has any.
pub spec fn are_first_stops(site: [Element], stop: Stop, firsts: Map<Text, Size>) -> Bool {
  (every page, place in firsts { is_first_stop(site, page, stop, place) })
    and every element in site {
      if element.dialog is none and looks_for(stop, element) { firsts.has(element.page) }
    }
}

pub fn first_stops(site: [Element], stop: Stop) -> Map<Text, Size> {
  claim are_first_stops(site, stop, result)

  var firsts = Map<Text, Size>()
  for place, element in site {
    if element.dialog is none and stop.suits(element) and not firsts.has(element.page) {
      firsts[element.page] = place
    }
  }

  firsts
}

fn target_of(site: [Element], place: Size, page: Str) -> Size? {
  target = try (try site.get(place)).target
  if target < site.size and site[target].page == page { target } else { none }
}

// The keys that move a listener through a page, and where the page's structure lets each one go.
import ./structure { Element, Level }

// What a key looks for.
pub type Stop = element | control | heading | landmark | level(Level)
pub type Move = next(Stop) | previous(Stop) | enter | escape | top

// The commoner keys come first, so that they win a tie between routes.
pub const all_moves: List<Move> = [
  :next(:control), :next(:heading), :next(:landmark), :next(:element), :enter, :escape,
  :previous(:control), :previous(:heading), :previous(:landmark), :previous(:element),
  :next(:level(1)), :next(:level(2)), :next(:level(3)),
  :next(:level(4)), :next(:level(5)), :next(:level(6)),
  :previous(:level(1)), :previous(:level(2)), :previous(:level(3)),
  :previous(:level(4)), :previous(:level(5)), :previous(:level(6)),
  :top,
]

// A modal dialog hides the page behind it, and is hidden until something opens it. So a key only
// finds elements that are in the same dialog as the listener, or in none if the listener is in
// none.
pub fn Stop.finds(self, element: Element, dialog: Size?) -> Bool {
  claim result == (element.dialog == dialog and looks_for(self, element))

  element.dialog == dialog and match self {
    :element => true
    :control => element.is_focusable
    :heading => element.kind is :heading(_)
    :landmark => element.kind == :landmark
    :level(level) => element.kind == :heading(level)
  }
}

// The keys that stop at an element. The definitions here never call the code that they judge.
pub spec fn looks_for(stop: Stop, element: Element) -> Bool {
  stop == :element
    or (element.is_focusable and stop == :control)
    or (element.kind == :landmark and stop == :landmark)
    or (element.kind is :heading(level) and (stop == :heading or stop == :level(level)))
}

spec fn can_stop_at(site: [Element], from: Int, stop: Stop, place: Int) -> Bool {
  0 <= from < site.size
    and 0 <= place < site.size
    and site[place].dialog == site[from].dialog
    and looks_for(stop, site[place])
}

// The definition of an allowed move. A key goes to the nearest element that it finds, and never
// wraps round the end of the page. Enter and Escape go only where the page says that they do.
// Outside dialogs, Ctrl+Home goes to the first element that's in none.
pub spec fn allows(site: [Element], from: Int, move: Move, to: Int) -> Bool {
  if not (0 <= from < site.size and 0 <= to < site.size) { return false }
  dialog = site[from].dialog
  match move {
    :next(stop) => from < to
      and can_stop_at(site, from, stop, to)
      and every between in from + 1..to { not can_stop_at(site, from, stop, between) }
    :previous(stop) => to < from
      and can_stop_at(site, from, stop, to)
      and every between in to + 1..from { not can_stop_at(site, from, stop, between) }
    :enter => site[from].kind != :dialog and site[from].target is some(target) and target == to
    :escape =>
      dialog is some(box) and box < site.size and site[box].target is some(target) and target == to
    :top => dialog is none
      and site[to].dialog is none
      and every above in 0..to { site[above].dialog is not none }
  }
}

pub fn destination(site: [Element], from: Size, move: Move) -> Size? {
  require from < site.size
  claim if result is some(to) { allows(site, from, move, to) }
  claim every to: Size {
    if allows(site, from, move, to) { result == to }
  }

  // A key that finds nothing has passed nothing over.
  claim if result is none {
    every place in 0..site.size {
      match move {
        :next(stop) => place <= from or not can_stop_at(site, from, stop, place)
        :previous(stop) => place >= from or not can_stop_at(site, from, stop, place)
        else => true
      }
    }
  }

  dialog = site[from].dialog
  match move {
    :next(stop) => for to in from + 1..site.size {
      if stop.finds(site[to], dialog) { return to }
    }
    :previous(stop) => for to in reverse 0..from {
      if stop.finds(site[to], dialog) { return to }
    }
    :enter => if site[from].kind != :dialog { return target_of(site, from) }
    :escape => return target_of(site, try dialog)
    :top => if dialog is none { return first_outside_dialogs(site) }
  }

  none
}

// The place is where the page allows the move to go, or none if it allows it nowhere.
pub spec fn is_destination(site: [Element], from: Int, move: Move, place: Size?) -> Bool {
  (if place is some(to) { allows(site, from, move, to) }) and every to: Size {
    if allows(site, from, move, to) { place == to }
  }
}

// A move's destination from every place. Scanning from each in turn is too slow for a long page.
pub fn destinations(site: [Element], move: Move) -> List<Size?> {
  claim result.size == site.size
  claim every from in 0..site.size { is_destination(site, from, move, result[from]) }

  match move {
    :next(stop) => stops_below(site, stop)
    :previous(stop) => stops_above(site, stop)
    :top => {
      first = first_outside_dialogs(site)
      site.map(element => if element.dialog is none { first } else { none })
    }
    else => List.filled_by(site.size, from => destination(site, from, move))
  }
}

fn stops_below(site: [Element], stop: Stop) -> List<Size?> {
  claim result.size == site.size
  claim every from in 0..site.size { is_destination(site, from, :next(stop), result[from]) }

  var found: List<Size?> = List.filled(site.size, none)
  var nearest = Map<Size?, Size>()  // In each dialog, and outside them all.
  for from in reverse 0..site.size {
    // `nearest` holds the first stop that's below here, for each dialog that has one.
    invariant every done in from..site.size { is_destination(site, done, :next(stop), found[done]) }

    invariant every dialog, to in nearest {
      from <= to < site.size and stop.finds(site[to], dialog)
    }

    invariant every other in from..site.size {
      if looks_for(stop, site[other]) {
        nearest.get(site[other].dialog) is some(to) and to <= other
      }
    }

    dialog = site[from].dialog
    found[from] = nearest.get(dialog)
    if stop.finds(site[from], dialog) { nearest[dialog] = from }
  }

  found
}

fn stops_above(site: [Element], stop: Stop) -> List<Size?> {
  claim result.size == site.size
  claim every from in 0..site.size { is_destination(site, from, :previous(stop), result[from]) }

  var found = List<Size?>(), nearest = Map<Size?, Size>()
  for from, element in site {
    invariant every dialog, to in nearest { to < from and stop.finds(site[to], dialog) }
    invariant every other in 0..from {
      if looks_for(stop, site[other]) {
        nearest.get(site[other].dialog) is some(to) and other <= to
      }
    }

    found.push(nearest.get(element.dialog))
    if stop.finds(element, element.dialog) { nearest[element.dialog] = from }
  }

  found
}

// For each page that has one, the first element outside its dialogs that a key would stop at.
pub fn first_stops(site: [Element], stop: Stop) -> Map<Text, Size> {
  var firsts = Map<Text, Size>()
  for place, element in site {
    if stop.finds(element, none) and not firsts.has(element.page) { firsts[element.page] = place }
  }

  firsts
}

fn first_outside_dialogs(site: [Element]) -> Size? {
  site.find_where(element => element.dialog is none)
}

fn target_of(site: [Element], place: Size) -> Size? {
  target = try (try site.get(place)).target
  if target < site.size { target } else { none }
}

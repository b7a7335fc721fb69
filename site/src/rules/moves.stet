// The keys that move a listener through a page, and where the page's structure lets each one go.
import ./structure { Element, Level }

// What a key looks for.
pub type Stop = element | control | heading | landmark | level(Level)
pub type Move = next(Stop) | previous(Stop) | enter | escape | top

// The commoner keys come first, so that they win a tie between routes.
pub const all_moves: List<Move> = [
  :next(:control), :next(:heading), :next(:landmark), :next(:element), :enter, :escape,
  :previous(:control), :previous(:heading), :previous(:landmark), :previous(:element),
  :next(:level(1)), :next(:level(2)), :next(:level(3)),
  :next(:level(4)), :next(:level(5)), :next(:level(6)),
  :previous(:level(1)), :previous(:level(2)), :previous(:level(3)),
  :previous(:level(4)), :previous(:level(5)), :previous(:level(6)),
  :top,
]

// A modal dialog hides the page behind it, and is hidden until something opens it. So a key only
// finds elements that are in the same dialog as the listener, or in none if the listener is in
// none.
pub fn Stop.finds(self, element: Element, dialog: Size?) -> Bool {
  claim result == (element.dialog == dialog and looks_for(self, element))

  element.dialog == dialog and match self {
    :element => true
    :control => element.is_focusable
    :heading => element.kind is :heading(_)
    :landmark => element.kind == :landmark
    :level(level) => element.kind == :heading(level)
  }
}

// The keys that stop at an element. The definitions here never call the code that they judge.
pub spec fn looks_for(stop: Stop, element: Element) -> Bool {
  stop == :element
    or (element.is_focusable and stop == :control)
    or (element.kind == :landmark and stop == :landmark)
    or (element.kind is :heading(level) and (stop == :heading or stop == :level(level)))
}

spec fn can_stop_at(page: [Element], from: Int, stop: Stop, place: Int) -> Bool {
  0 <= from < page.size
    and 0 <= place < page.size
    and page[place].dialog == page[from].dialog
    and looks_for(stop, page[place])
}

// The definition of an allowed move. A key goes to the nearest element that it finds, and never
// wraps round the end of the page. Enter and Escape go only where the page says that they do.
// Outside dialogs, Ctrl+Home goes to the first element that's in none.
pub spec fn allows(page: [Element], from: Int, move: Move, to: Int) -> Bool {
  if not (0 <= from < page.size and 0 <= to < page.size) { return false }
  dialog = page[from].dialog
  match move {
    :next(stop) => from < to
      and can_stop_at(page, from, stop, to)
      and every between in from + 1..to { not can_stop_at(page, from, stop, between) }
    :previous(stop) => to < from
      and can_stop_at(page, from, stop, to)
      and every between in to + 1..from { not can_stop_at(page, from, stop, between) }
    :enter => page[from].kind != :dialog and page[from].target is some(target) and target == to
    :escape =>
      dialog is some(box) and box < page.size and page[box].target is some(target) and target == to
    :top => dialog is none
      and page[to].dialog is none
      and every above in 0..to { page[above].dialog is not none }
  }
}

pub fn destination(page: [Element], from: Size, move: Move) -> Size? {
  require from < page.size
  claim if result is some(to) { allows(page, from, move, to) }
  claim every to: Size {
    if allows(page, from, move, to) { result == to }
  }

  // A key that finds nothing has passed nothing over.
  claim if result is none {
    every place in 0..page.size {
      match move {
        :next(stop) => place <= from or not can_stop_at(page, from, stop, place)
        :previous(stop) => place >= from or not can_stop_at(page, from, stop, place)
        else => true
      }
    }
  }

  dialog = page[from].dialog
  match move {
    :next(stop) => for to in from + 1..page.size {
      if stop.finds(page[to], dialog) { return to }
    }
    :previous(stop) => for to in reverse 0..from {
      if stop.finds(page[to], dialog) { return to }
    }
    :enter => if page[from].kind != :dialog { return target_of(page, from) }
    :escape => return target_of(page, try dialog)
    :top => if dialog is none { return first_outside_dialogs(page) }
  }

  none
}

// The place is where the page allows the move to go, or none if it allows it nowhere.
pub spec fn is_destination(page: [Element], from: Int, move: Move, place: Size?) -> Bool {
  (if place is some(to) { allows(page, from, move, to) }) and every to: Size {
    if allows(page, from, move, to) { place == to }
  }
}

// A move's destination from every place. Scanning from each in turn is too slow for a long page.
pub fn destinations(page: [Element], move: Move) -> List<Size?> {
  claim result.size == page.size
  claim every from in 0..page.size { is_destination(page, from, move, result[from]) }

  match move {
    :next(stop) => stops_below(page, stop)
    :previous(stop) => stops_above(page, stop)
    :top => {
      first = first_outside_dialogs(page)
      page.map(element => if element.dialog is none { first } else { none })
    }
    else => List.filled_by(page.size, from => destination(page, from, move))
  }
}

fn stops_below(page: [Element], stop: Stop) -> List<Size?> {
  claim result.size == page.size
  claim every from in 0..page.size { is_destination(page, from, :next(stop), result[from]) }

  var found: List<Size?> = List.filled(page.size, none)
  var nearest = Map<Size?, Size>()  // In each dialog, and outside them all.
  for from in reverse 0..page.size {
    // `nearest` holds the first stop that's below here, for each dialog that has one.
    invariant every done in from..page.size { is_destination(page, done, :next(stop), found[done]) }

    invariant every dialog, to in nearest {
      from <= to < page.size and stop.finds(page[to], dialog)
    }

    invariant every other in from..page.size {
      if looks_for(stop, page[other]) {
        nearest.get(page[other].dialog) is some(to) and to <= other
      }
    }

    dialog = page[from].dialog
    found[from] = nearest.get(dialog)
    if stop.finds(page[from], dialog) { nearest[dialog] = from }
  }

  found
}

fn stops_above(page: [Element], stop: Stop) -> List<Size?> {
  claim result.size == page.size
  claim every from in 0..page.size { is_destination(page, from, :previous(stop), result[from]) }

  var found = List<Size?>(), nearest = Map<Size?, Size>()
  for from, element in page {
    invariant every dialog, to in nearest { to < from and stop.finds(page[to], dialog) }
    invariant every other in 0..from {
      if looks_for(stop, page[other]) {
        nearest.get(page[other].dialog) is some(to) and other <= to
      }
    }

    found.push(nearest.get(element.dialog))
    if stop.finds(element, element.dialog) { nearest[element.dialog] = from }
  }

  found
}

fn first_outside_dialogs(page: [Element]) -> Size? {
  page.find_where(element => element.dialog is none)
}

fn target_of(page: [Element], place: Size) -> Size? {
  target = try (try page.get(place)).target
  if target < page.size { target } else { none }
}

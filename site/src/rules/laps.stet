// A lap: the listener keeps going in one direction, and arrives somewhere that they've just been.
import ./keys { Direction, Key }
import ./returns { place_lost_at, wraps_round }
import ./session { Session }
import ./structure { Element }

pub data Lap {
  first: Size,
  closing: Size,  // The step whose key brought the listener back to where they were at `first`.
  last: Size,
  is_whole_page: Bool,  // It went right round the page, so nothing was holding the listener.
}

pub fn next_lap(session: Session, start: Size) -> Lap? {
  steps = session.steps
  var seen_at = Map<Size, Size>(), direction: Direction? = none
  for at in start + 1..steps.size {
    key = steps[at].key else continue
    last = session.settled(at)
    (from, to) = (steps[at - 1].place, steps[last].place)
    if from == to and not is_swallowed_tab(session, at) { continue }

    if key.direction() != direction { seen_at.clear() }
    direction = key.direction()
    was_thrown_to_top = any_step(at + 1, last, step => place_lost_at(session, step) is not none)
    if direction is none or was_thrown_to_top {
      seen_at.clear()
      continue
    }

    seen_at[from] = at - 1
    first = seen_at.get(to) else continue
    is_whole_page = any_step(first + 1, last, step => wraps_round(session, step))
      or takes_in_both_ends(session, first, last)
    return Lap { first, closing: at, last, is_whole_page }
  }

  none
}

// The key that closed the lap, and any that carried the listener backward on the way.
pub fn round_keys(session: Session, lap: Lap) -> List<Key> {
  var keys = List<Key>()
  for at in lap.first + 1..=lap.closing {
    key = session.steps[at].key else continue
    (from, to) = (session.steps[at - 1].place, session.steps[session.settled(at)].place)
    has_turned = if key.direction() == :forward { to < from } else { to > from }
    if (at == lap.closing or has_turned) and not keys.has(key) { keys.push(key) }
  }

  keys
}

// A Tab that goes nowhere is a lap of one element, unless the page has simply ended. Other keys
// often go nowhere, as when there's no next heading.
fn is_swallowed_tab(session: Session, at: Size) -> Bool {
  session.steps[at].key is some(key)
    and key.is_tab()
    and (session.expected_place(at) is not none or session.element_at(at).dialog is not none)
}

// Tab can get round a whole page without seeming to run off its end: through a dialog that lets it
// out, or in an order of the site's own.
fn takes_in_both_ends(session: Session, first: Size, last: Size) -> Bool {
  page = session.atlas.page
  top = page.find_where(is_on_the_tab_route) else return false
  bottom = page.find_last_where(is_on_the_tab_route) else return false
  rests_on(session, first, last, top) and rests_on(session, first, last, bottom)
}

fn is_on_the_tab_route(element: Element) -> Bool { element.is_focusable and element.dialog is none }

fn rests_on(session: Session, first: Size, last: Size, place: Size) -> Bool {
  any_step(first, last, step => session.steps[step].place == place and session.is_at_rest(step))
}

fn any_step(first: Size, last: Size, holds: fn(Size) -> Bool) -> Bool {
  for step in first..=last {
    if holds(step) { return true }
  }

  false
}

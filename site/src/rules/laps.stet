// A lap: the listener keeps going in one direction, and arrives somewhere that they've just been.
import ./keys { Direction, Key }
import ./returns { place_lost_at, wraps_round }
import ./session { Session }

pub data Lap {
  first: Size,
  last: Size,
  closing_key: Key,
  is_whole_page: Bool,  // It ran off the end of the page, so nothing was holding the listener.
}

pub fn next_lap(session: Session, start: Size) -> Lap? {
  steps = session.steps
  var seen_at = Map<Size, Size>(), direction: Direction? = none
  for at in start + 1..steps.size {
    key = steps[at].key else continue
    last = session.settled(at)
    (from, to) = (steps[at - 1].place, steps[last].place)
    if from == to and not is_swallowed_tab(session, at) { continue }

    if key.direction() != direction { seen_at.clear() }
    direction = key.direction()
    was_thrown_to_top = any_step(at + 1, last, step => place_lost_at(session, step) is not none)
    if direction is none or was_thrown_to_top {
      seen_at.clear()
      continue
    }

    seen_at[from] = at - 1
    first = seen_at.get(to) else continue
    is_whole_page = any_step(first + 1, last, step => wraps_round(session, step))
    return Lap { first, last, closing_key: key, is_whole_page }
  }

  none
}

// A Tab that goes nowhere is a lap of one element, unless the page has simply ended. Other keys
// often go nowhere, as when there's no next heading.
fn is_swallowed_tab(session: Session, at: Size) -> Bool {
  session.steps[at].key is some(key)
    and key.is_tab()
    and (session.expected_place(at) is not none or session.element_at(at).dialog is not none)
}

fn any_step(first: Size, last: Size, holds: fn(Size) -> Bool) -> Bool {
  for step in first..=last {
    if holds(step) { return true }
  }

  false
}

// A lap: the listener keeps going in one direction, and arrives somewhere that they've just been.
import ./hosts { expected_host, went_to_exact_place }
import ./keys { Direction, Key }
import ./lap_rules {
  ends_run, goes_round, goes_round_page, heads, is_lap, is_plain_stride, is_pulled_back, is_stride,
  is_thrown, is_thrown_from, keeps_going, rests_on,
}
import ./returns { host_lost_at, wraps_round }
import ./session { Session }
import ./structure { Element }

pub data Lap {
  first: Size,
  closing: Size,  // The step whose key brought the listener back to where they were at `first`.
  last: Size,
  is_whole_page: Bool,  // It went right round the page, so it's never called a trap.
}

pub spec fn is_real(session: Session, lap: Lap) -> Bool {
  is_lap(session, lap.first, lap.closing)
    and lap.last == session.settled(lap.closing)
    and lap.is_whole_page == goes_round_page(session, lap.first, lap.last)
}

// Of the laps that set off at `start` or later, finds the first to close.
pub fn next_lap(session: Session, start: Size) -> Lap? {
  claim if result is some(lap) { start <= lap.first and is_real(session, lap) }
  claim every closing in start..(result?.closing else session.steps.size) {
    every first in start..closing { not is_lap(session, first, closing) }
  }

  steps = session.steps
  var seen_at = Map<Size, Size>(), direction: Direction? = none
  for at in start + 1..steps.size {
    // `seen_at` has just the hosts that a lap could still close on.
    invariant every host, first in seen_at {
      start <= first < steps.size
        and session.host_at(first) == host
        and direction is some(way)
        and keeps_going(session, first, at, way)
    }

    invariant every first in start..at {
      every way: Direction {
        if keeps_going(session, first, at, way) {
          direction == way and seen_at.has(session.host_at(first))
        }
      }
    }

    // No lap has closed yet, so the one that's found is the first.
    invariant every closing in start..at {
      every first in start..closing { not is_lap(session, first, closing) }
    }

    if session.changes_page(at) {
      seen_at.clear()
      continue
    }

    if not takes_stride(session, at) { continue }
    way = heading_of(session, at)
    if way != direction { seen_at.clear() }
    direction = way
    if way is none { continue }

    last = session.settled(at)
    seen_at[session.host_at(at - 1)] = at - 1
    first = seen_at.get(session.host_at(last)) else continue
    if not session.stays_on_page(at, last) { continue }
    return Lap { first, closing: at, last, is_whole_page: is_whole_page(session, first, last) }
  }

  none
}

fn takes_stride(session: Session, at: Size) -> Bool {
  require 0 < at < session.steps.size
  claim result == is_stride(session, at)

  takes_plain_stride(session, at) or was_pulled_back(session, at)
}

// A Tab that goes nowhere is a lap of one element, unless the page has simply ended. Other keys
// often go nowhere, as when there's no next heading.
fn takes_plain_stride(session: Session, at: Size) -> Bool {
  require at < session.steps.size
  claim result == is_plain_stride(session, at)

  if at == 0 { return false }
  key = session.steps[at].key else return false
  if session.host_at(at - 1) != session.host_at(session.settled(at)) { return true }
  key.is_tab()
    and not went_to_exact_place(session, at)
    and (expected_host(session, at) is not none or session.element_at(at).dialog is not none)
}

// Being thrown to the top just once isn't travel, whichever key came before it.
fn heading_of(session: Session, at: Size) -> Direction? {
  require at < session.steps.size
  claim (result == :forward) == heads(session, at, :forward)
  claim (result == :backward) == heads(session, at, :backward)

  if thrown_from(session, at) is not none and not was_pulled_back(session, at) { return none }
  session.steps[at].key?.direction()
}

// One throw to the top may be a reload. Two running, from the same host, are the page holding on.
fn was_pulled_back(session: Session, at: Size) -> Bool {
  require at < session.steps.size
  claim result == is_pulled_back(session, at)

  way = session.steps[at].key?.direction() else return false
  from = thrown_from(session, at) else return false
  throws_alike(session, break_before(session, at, way), way, from)
    or throws_alike(session, break_after(session, at, way), way, from)
}

fn throws_alike(session: Session, step: Size?, way: Direction, from: Size) -> Bool {
  at = step else return false
  session.steps[at].key?.direction() == way and thrown_from(session, at) == from
}

fn break_before(session: Session, at: Size, way: Direction) -> Size? {
  require at < session.steps.size
  claim if result is some(step) { step < at and ends_run(session, step, way) }
  claim every between in (result else -1) + 1..at { not ends_run(session, between, way) }

  for earlier in reverse 0..at {
    if breaks_off(session, earlier, way) { return earlier }
  }

  none
}

fn break_after(session: Session, at: Size, way: Direction) -> Size? {
  claim if result is some(step) { at < step and ends_run(session, step, way) }
  claim every between in at + 1..(result else session.steps.size) {
    not ends_run(session, between, way)
  }

  for later in at + 1..session.steps.size {
    if breaks_off(session, later, way) { return later }
  }

  none
}

fn breaks_off(session: Session, at: Size, way: Direction) -> Bool {
  require at < session.steps.size
  claim result == ends_run(session, at, way)

  if session.changes_page(at) { return true }
  key = session.steps[at].key else return false
  thrown_from(session, at) is not none
    or (key.direction() != way and takes_plain_stride(session, at))
}

// The listener's host, if the page threw them to the top between this step and their next key or
// change of page.
fn thrown_from(session: Session, at: Size) -> Size? {
  require at < session.steps.size
  claim (result is not none) == is_thrown(session, at)
  claim if result is some(host) { host < session.atlas.site.size }
  claim every host: Size { (result == host) == is_thrown_from(session, at, host) }

  for later in at + 1..=session.settled(at) {
    if session.page_at(later) != session.page_at(at) { return none }
    if host_lost_at(session, later) is not none { return session.host_at(later - 1) }
  }

  none
}

// The key that closed the lap, and any that carried the listener backward on the way.
pub fn round_keys(session: Session, lap: Lap) -> List<Key> {
  require lap.closing < session.steps.size
  claim every key: Key {
    result.has(key) == goes_round(session, lap.first, lap.closing, key)
  }

  var keys = List<Key>()
  for at in lap.first + 1..lap.closing + 1 {
    key = session.steps[at].key else continue
    (from, to) = (session.host_at(at - 1), session.host_at(session.settled(at)))
    has_turned =
      (key.direction() == :forward and to < from) or (key.direction() == :backward and to > from)
    if (at == lap.closing or has_turned) and not keys.has(key) { keys.push(key) }
  }

  keys
}

// Tab can get round a whole page without seeming to run off its end: through a dialog that lets it
// out, or in an order of the site's own. So it's enough to take in the first control and the last.
fn is_whole_page(session: Session, first: Size, last: Size) -> Bool {
  require first <= last < session.steps.size
  claim result == goes_round_page(session, first, last)

  for at in first + 1..=last {
    if wraps_round(session, at, session.host_at(session.settled(at))) { return true }
  }

  (atlas, page) = (session.atlas, session.page_at(first))
  top = atlas.first_controls.get(page) else return false
  bottom =
    atlas.site.find_last_where(element => is_on_the_tab_route(element, page)) else return false
  rested_on = hosts_rested_on(session, first, last)
  rested_on.has(atlas.hosts[top]) and rested_on.has(atlas.hosts[bottom])
}

fn is_on_the_tab_route(element: Element, page: Str) -> Bool {
  element.is_focusable and element.dialog is none and element.page == page
}

// The listener didn't rest on a host that the focus was pulled back from.
pub fn hosts_rested_on(session: Session, first: Size, last: Size) -> Set<Size> {
  require last < session.steps.size
  claim every host: Size { result.has(host) == rests_on(session, first, last, host) }

  var rested_on = Set<Size>()
  for at in first..last + 1 {
    if session.is_at_rest(at) { rested_on.add(session.host_at(at)) }
  }

  rested_on
}

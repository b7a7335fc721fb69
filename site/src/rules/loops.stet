// Focus loops, and the evidence that makes one a trap.
import ./keys { Key }
import ./laps { Lap, next_lap, places_visited, round_keys }
import ./session { Session }

const attempts_in_a_trap = 2

pub data Loop {
  first: Size,
  last: Size,
  revisited: Size,   // The place that the focus first came back to.
  ring: List<Size>,  // The places that count as inside it.
  is_whole_page: Bool = false,
  failed_exits: List<Size> = [],  // The steps at which the listener tried to leave, and couldn't.
}

pub fn Loop.is_trap(self) -> Bool { @failed_exits.size >= attempts_in_a_trap }

// The listener was in the ring, pressed Escape, F6 or a key that the page says leads out of it, and
// was still there when they next pressed a key or the log ended.
spec fn shows_failed_exit(session: Session, ring: [Size], at: Size) -> Bool {
  0 < at < session.steps.size
    and ring.has(session.steps[at - 1].place)
    and ring.has(session.steps[session.settled(at)].place)
    and (session.steps[at].key is some(:move(:escape) | :next_pane)
      or (session.expected_place(at) is some(place) and not ring.has(place)))
}

spec fn has_evidence(session: Session, found: Loop) -> Bool {
  exits = found.failed_exits
  (every at in exits {
    found.first < at <= found.last and shows_failed_exit(session, found.ring, at)
  }) and if found.is_trap() { exits.size >= 2 and exits[0] != exits[1] }
}

pub fn find_loops(session: Session) -> List<Loop> {
  claim every found in result { has_evidence(session, found) }

  var loops = List<Loop>(), start: Size = 0
  while next_lap(session, start) is some(lap) {
    found = loop_around(session, lap, start)
    start = found.last
    loops.push(found)
  }

  loops
}

// Widens a lap to all the time that the listener stayed in its ring.
fn loop_around(session: Session, lap: Lap, earliest: Size) -> Loop {
  claim has_evidence(session, result)

  ring = ring_of(session, lap)
  revisited = session.steps[lap.last].place
  var first = lap.first, last = lap.last
  if lap.is_whole_page {
    return Loop { first, last, revisited, ring, is_whole_page: true }
  }

  steps = session.steps
  for at in reverse earliest..lap.first {
    if ring.has(steps[at].place) { first = at } else if session.is_at_rest(at) { break }
  }

  while last + 1 < steps.size and ring.has(steps[session.settled(last + 1)].place) {
    last = session.settled(last + 1)
  }

  going_round = round_keys(session, lap)
  var failed_exits = List<Size>()
  for at in first + 1..=last_held(session, first, last) {
    invariant every failed in failed_exits {
      first < failed < at and shows_failed_exit(session, ring, failed)
    }

    invariant failed_exits.size < 2 or failed_exits[0] != failed_exits[1]

    if stays_in(session, at, ring) and tries_to_leave(session, at, ring, going_round) {
      failed_exits.push(at)
    }
  }

  Loop { first, last, revisited, ring, failed_exits }
}

// Reading a dialog's text isn't leaving it, so a lap inside one takes in all of it.
fn ring_of(session: Session, lap: Lap) -> List<Size> {
  page = session.atlas.page
  visited = places_visited(session, lap.first, lap.last)
  dialog = session.element_at(lap.first).dialog
  var ring = List<Size>()
  for place, element in page {
    if visited.has(place) or (dialog is not none and element.dialog == dialog) { ring.push(place) }
  }

  ring
}

// A key that closes a dialog has worked, even if it lands elsewhere in the ring.
fn stays_in(session: Session, at: Size, ring: [Size]) -> Bool {
  (before, after) = (at - 1, session.settled(at))
  ring.has(session.steps[before].place)
    and ring.has(session.steps[after].place)
    and session.element_at(before).dialog == session.element_at(after).dialog
}

// The key that goes round is what makes the loop, so it isn't also an attempt to leave.
fn tries_to_leave(session: Session, at: Size, ring: [Size], going_round: [Key]) -> Bool {
  key = session.steps[at].key else return false
  if key is :move(:escape) | :next_pane { return true }
  not going_round.has(key) and session.expected_place(at) is some(place) and not ring.has(place)
}

// Some widgets let go at Escape without moving the focus. So if Tab gets out in the end, the log
// only shows the listener as held up to the last time that Tab went astray.
fn last_held(session: Session, first: Size, last: Size) -> Size {
  claim result <= last

  if not is_tab_at(session, last + 1) { return last }
  for at in reverse first..=last {
    landed = session.steps[session.settled(at)].place
    if is_tab_at(session, at) and session.expected_place(at) != landed { return at }
  }

  min(first, last)
}

fn is_tab_at(session: Session, at: Size) -> Bool {
  session.steps.get(at)?.key is some(key) and key.is_tab()
}

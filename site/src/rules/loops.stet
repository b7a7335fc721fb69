// Focus loops, and how each ended. The evidence that makes one a trap comes from attempts.stet.
import ./attempts { failed_exits }
import ./hosts { expected_host }
import ./keys { Key }
import ./lap_rules { is_lap }
import ./laps { Lap, hosts_rested_on, is_real, next_lap }
import ./loop_rules {
  comes_in_at, is_in_ring, is_loop, is_moved_out, is_ring, is_stay, is_still_in, rests_outside,
}
import ./returns { wraps_round }
import ./session { Session, is_one_visit }

const attempts_in_a_trap = 2

pub data Loop {
  first: Size,
  last: Size,
  lap: Lap,  // The first time round.
  closing_host: Size,  // The host that the focus first came back to.
  failed_exits: List<Size> = [],  // The steps at which the listener tried to leave, and couldn't.
  is_moved_out: Bool = false,  // Their last Tab left them inside, and the site then took them out.
}

pub fn Loop.is_trap(self) -> Bool {
  claim result == (@failed_exits.size >= 2)

  @failed_exits.size >= attempts_in_a_trap
}

// What took the listener out of a loop.
pub type Ending = still_inside | by_key(Key) | by_click | by_site

// If Tab only gets out of a trap straight after a click, it's the click that freed the listener.
pub fn Loop.ending(self, session: Session) -> Ending {
  if @is_moved_out { return :by_site }
  key = session.steps.get(@last + 1)?.key else return :still_inside
  key_before = session.steps[..@last + 1].last_where(step => step.key is not none)?.key
  if key == :click or (@is_trap() and key.is_tab() and key_before == :click) { return :by_click }
  :by_key(key)
}

pub fn find_loops(session: Session) -> List<Loop> {
  claim terminates
  claim every found in result { is_loop(session, found) }

  // Every lap in the log runs into one of the loops.
  claim every closing in 0..session.steps.size {
    every first in 0..closing {
      if is_lap(session, first, closing) {
        any found in result { found.first < closing and first < found.last }
      }
    }
  }

  // No two overlap, and each begins as early as it can.
  claim every later in 0..result.size {
    every earlier in 0..later { result[earlier].last <= result[later].first }
  }

  claim every at, found in result {
    earliest = if at == 0 { 0 } else { result[at - 1].last }
    found.lap.is_whole_page or comes_in_at(session, found.lap, earliest, found.first)
  }

  var loops = List<Loop>(), start: Size = 0
  while next_lap(session, start) is some(lap) {
    decreases session.steps.size - start
    invariant start == if loops.last() is some(before) { before.last } else { 0 }
    invariant every found in loops { found.last <= start }
    invariant every closing in 0..session.steps.size {
      every first in 0..min(closing, start) {
        if is_lap(session, first, closing) {
          any found in loops { found.first < closing and first < found.last }
        }
      }
    }

    found = loop_around(session, lap, start)
    start = found.last
    loops.push(found)
  }

  loops
}

// Widens a lap to all the time that the listener stayed in its ring, on that visit.
fn loop_around(session: Session, lap: Lap, earliest: Size) -> Loop {
  proved require is_real(session, lap) and earliest <= lap.first
  claim result.lap == lap and is_loop(session, result) and earliest <= result.first
  claim lap.is_whole_page or comes_in_at(session, lap, earliest, result.first)

  closing_host = session.host_at(lap.last)
  if lap.is_whole_page {
    return Loop { first: lap.first, last: lap.last, lap, closing_host }
  }

  ring = ring_of(session, lap)
  (first, last) = (way_in(session, lap, ring, earliest), way_out(session, lap, ring))
  is_ended_by_site = was_moved_out(session, lap, ring, last)
  exits = failed_exits(session, lap, ring, first, last, is_ended_by_site)
  Loop { first, last, lap, closing_host, failed_exits: exits, is_moved_out: is_ended_by_site }
}

// Reading a dialog's text isn't leaving it, so a lap inside one takes in all of it.
fn ring_of(session: Session, lap: Lap) -> List<Size> {
  claim is_ring(session, lap, result)

  rested_on = hosts_rested_on(session, lap.first, lap.last)
  dialog = session.element_at(lap.first).dialog
  var ring = List<Size>()
  for host, element in session.atlas.site {
    invariant every other: Size {
      ring.has(other) == (other < host and is_in_ring(session, lap, other))
    }

    if rested_on.has(host) or (dialog is not none and element.dialog == dialog) { ring.push(host) }
  }

  ring
}

fn way_in(session: Session, lap: Lap, ring: [Size], earliest: Size) -> Size {
  proved require is_real(session, lap) and is_ring(session, lap, ring) and earliest <= lap.first
  claim result <= lap.first and comes_in_at(session, lap, earliest, result)
  claim is_in_ring(session, lap, session.host_at(result))
  claim is_one_visit(session, result, lap.first)
  claim every at in result..=lap.first { not rests_outside(session, lap, at) }

  var first = lap.first
  for at in reverse earliest..lap.first {
    if session.page_at(at) != session.page_at(lap.first) { break }
    if ring.has(session.host_at(at)) { first = at } else if session.is_at_rest(at) { break }
  }

  first
}

fn way_out(session: Session, lap: Lap, ring: [Size]) -> Size {
  proved require is_real(session, lap) and is_ring(session, lap, ring)
  claim is_stay(session, lap, lap.first, result)

  steps = session.steps
  var last = lap.last
  while last + 1 < steps.size and ring.has(session.host_at(session.settled(last + 1))) {
    decreases steps.size - last
    invariant lap.last <= last < steps.size and session.is_at_rest(last)
    invariant is_one_visit(session, lap.first, last)
    invariant every at in lap.first..=last { not rests_outside(session, lap, at) }

    if not session.stays_on_page(last, session.settled(last + 1)) { break }
    last = session.settled(last + 1)
  }

  last
}

// A session may expire while the listener is held, and that's not their last Tab's doing.
fn was_moved_out(session: Session, lap: Lap, ring: [Size], last: Size) -> Bool {
  proved require is_ring(session, lap, ring) and last < session.steps.size
  claim result == is_moved_out(session, lap, last)

  tab = last + 1
  if not session.is_tab_at(tab) { return false }
  var out = tab
  for at in tab..=session.settled(tab) {
    invariant is_one_visit(session, last, at - 1)
    invariant tab <= out <= at and (out == tab or is_still_in(session, lap, last, out - 1))
    invariant every later in out..at { not is_still_in(session, lap, last, later) }

    if session.changes_page(at) { break }
    if ring.has(session.host_at(at)) { out = at + 1 }
  }

  if out == tab or out > session.settled(tab) { return false }
  host = session.host_at(out)
  expected_host(session, tab) != host and not wraps_round(session, tab, host)
}

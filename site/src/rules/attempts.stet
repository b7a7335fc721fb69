// The failed attempts to leave a loop, which decide whether a client is told of a trap.
//
// README.md lists the keys that aren't failed attempts. `tries_to_leave` has all but the last
// three, in the same order. Those are `stays_in`, `last_held` and a lap of the whole page, which
// loops.stet never brings here.
import ./hosts { arrows_among_items, expected_host }
import ./keys { Key }
import ./laps { Lap, round_keys }
import ./loop_rules {
  are_failed_exits, is_attempt, is_failed_exit, is_held, is_moved_out, is_ring, leaves_field,
  may_free_tab,
}
import ./session { Session }

pub fn failed_exits(
  session: Session,
  lap: Lap,
  ring: [Size],
  first: Size,
  last: Size,
  is_ended_by_site: Bool,
) -> List<Size> {
  proved require is_ring(session, lap, ring) and not lap.is_whole_page
  proved require first <= last < session.steps.size
  proved require is_ended_by_site == is_moved_out(session, lap, last)
  claim are_failed_exits(session, lap, first, last, result)

  going_round = round_keys(session, lap)
  var exits = List<Size>()
  for at in first + 1..last_held(session, lap, first, last, is_ended_by_site) + 1 {
    invariant every step: Size {
      exits.has(step) == (step < at and is_failed_exit(session, lap, first, last, step))
    }

    // Each of the two tests is one of the definition's.
    prove stays_in(session, at, ring) == is_held(session, lap, at)
      and tries_to_leave(session, at, ring, going_round) == is_attempt(session, lap, at)
    if stays_in(session, at, ring) and tries_to_leave(session, at, ring, going_round) {
      exits.push(at)
    }
  }

  exits
}

// Escape and F6 ask to leave wherever they're pressed. Any other key only does if the page says
// that it leads out of the ring, and it wasn't doing something else.
fn tries_to_leave(session: Session, at: Size, ring: [Size], going_round: [Key]) -> Bool {
  key = session.steps[at].key else return false
  if key is :move(:escape) | :next_pane { return not is_leaving_field(session, at) }

  landed = session.host_at(session.settled(at))
  not is_entering_field(session, at, landed)
    and key != :move(:top)        // Ctrl+Home asks for the top, and not for a way out.
    and not going_round.has(key)  // That key is what makes the loop.
    and not arrows_among_items(session, at, landed)
    and not is_working_field(session, at)
    and expected_host(session, at) is some(goal)
    and not ring.has(goal)
    and not carries_on_past(key, goal, landed)
}

// NVDA takes the first Escape on a field for itself, so the page only hears the ones after it.
fn is_leaving_field(session: Session, at: Size) -> Bool {
  require 0 < at < session.steps.size
  claim result == leaves_field(session, at)

  (steps, escape) = (session.steps, Key.move(:escape))
  if steps[at].key != escape or not session.atlas.site[session.host_at(at - 1)].is_field {
    return false
  }

  before = steps[..at].find_last_where(step => step.key is not none) else return true
  pressed_on = max(before - 1, 0)
  steps[before].key != escape
    or session.host_at(pressed_on) != session.host_at(at - 1)
    or not session.stays_on_page(pressed_on, at - 1)
}

// A form that refuses a mistake puts the focus on the field to be mended.
fn is_entering_field(session: Session, at: Size, landed: Size) -> Bool {
  session.steps[at].key == Key.move(:enter)
    and landed != session.host_at(at - 1)
    and session.atlas.site[landed].is_field
}

// A field takes the arrows and the letters for itself, as when they pick one of its options.
//
// `read_key` in sheets/log_sheet.stet has already read those on the field's own element as typing,
// unless they jumped. The rest are still moves, which can time a route and aren't counted as
// typing. This goes by hosts, and only keeps them from being attempts.
fn is_working_field(session: Session, at: Size) -> Bool {
  field = session.host_at(at - 1)
  session.steps[at].key is some(key)
    and key.can_be_typing()
    and session.atlas.site[field].is_field
    and session.host_at(at) == field
}

// A key that reached its goal or went on past it, as over a disabled button, wasn't held back.
fn carries_on_past(key: Key, goal: Size, landed: Size) -> Bool {
  match key.direction() {
    some(:forward) => landed >= goal
    some(:backward) => landed <= goal
    none => false
  }
}

// A key that closes a dialog has worked, even if it lands elsewhere in the ring.
fn stays_in(session: Session, at: Size, ring: [Size]) -> Bool {
  (before, after) = (at - 1, session.settled(at))
  ring.has(session.host_at(before))
    and ring.has(session.host_at(after))
    and session.element_at(before).dialog == session.element_at(after).dialog
}

// Some widgets let go at Escape without moving the focus. So if Tab gets out in the end, the log
// only shows the listener as held up to the last time that Tab went astray, or they clicked.
fn last_held(session: Session, lap: Lap, first: Size, last: Size, is_ended_by_site: Bool) -> Size {
  proved require first <= last < session.steps.size
  proved require is_ended_by_site == is_moved_out(session, lap, last)
  claim first <= result <= last
  claim every at in first + 1..=last { (at > result) == may_free_tab(session, lap, at, last) }

  if not session.is_tab_at(last + 1) or is_ended_by_site { return last }
  for at in reverse first..=last {
    if session.steps[at].key == :click { return at }
    landed = session.host_at(session.settled(at))
    if session.is_tab_at(at) and expected_host(session, at) != landed { return at }
  }

  first
}

// What a loop and a trap are. Nothing here calls the code in loops.stet, which is proved against
// it.
import ./hosts { leads_to_host, picks_item }
import ./keys { Key }
import ./lap_rules { goes_round, landing, presses_tab, rests_at, rests_on }
import ./laps { Lap, is_real }
import ./loops { Loop }
import ./return_rules { runs_off_page }
import ./session { Session, is_one_visit }

// A lap's ring is the hosts that it rests on, and the rest of any dialog that it sets off in.
pub spec fn is_in_ring(session: Session, lap: Lap, host: Int) -> Bool {
  site = session.atlas.site
  if not (0 <= host < site.size and lap.first < session.steps.size) { return false }
  dialog = site[session.host_at(lap.first)].dialog
  rests_on(session, lap.first, lap.last, host)
    or (dialog is not none and site[host].dialog == dialog)
}

pub spec fn is_ring(session: Session, lap: Lap, ring: [Size]) -> Bool {
  every host: Size { ring.has(host) == is_in_ring(session, lap, host) }
}

// The key is an Escape on a field, and the key before it wasn't an Escape on that same field, in
// the same visit.
pub spec fn leaves_field(session: Session, at: Int) -> Bool {
  if not (0 < at < session.steps.size) { return false }
  host = session.host_at(at - 1)
  escapes_on(session, at, host) and session.atlas.site[host].is_field and not any before in 0..at {
    escapes_on(session, before, host)
      and is_one_visit(session, max(before - 1, 0), at - 1)
      and every between in before + 1..at { session.steps[between].key is none }
  }
}

// The log's first key is taken to have been pressed on its own element.
spec fn escapes_on(session: Session, at: Int, host: Int) -> Bool {
  0 <= at < session.steps.size
    and session.steps[at].key is some(:move(:escape))
    and session.host_at(max(at - 1, 0)) == host
}

// The key is an Enter, and by their next key or the log's end the listener was on a field that they
// hadn't been on.
spec fn enters_field(session: Session, at: Int) -> Bool {
  0 < at < session.steps.size
    and session.steps[at].key is some(:move(:enter))
    and landing(session, at) != session.host_at(at - 1)
    and session.atlas.site[landing(session, at)].is_field
}

// A field takes the arrows and the letters for itself, and one of them left the listener in it.
spec fn works_field(session: Session, at: Int) -> Bool {
  0 < at < session.steps.size
    and session.steps[at].key is some(:move(:next(_) | :previous(_)))
    and not presses_tab(session, at)
    and session.host_at(at) == session.host_at(at - 1)
    and session.atlas.site[session.host_at(at)].is_field
}

// The key is Escape, F6, or one that the page says leads out of the ring and that doesn't go
// round, belong to a widget or a field, or travel at least that far. Ctrl+Home isn't, and nor is
// leaving a field or an Enter onto one.
pub spec fn is_attempt(session: Session, lap: Lap, at: Int) -> Bool {
  if not (0 < at < session.steps.size) or leaves_field(session, at) { return false }
  key = session.steps[at].key else return false
  key is :move(:escape) | :next_pane
    or (key is not :move(:top)
      and not enters_field(session, at)
      and not works_field(session, at)
      and not goes_round(session, lap.first, lap.closing, key)
      and not picks_item(session, at, landing(session, at))
      and any host in 0..session.atlas.site.size {
        leads_to_host(session, at, host)
          and not is_in_ring(session, lap, host)
          and not gets_as_far(key, host, landing(session, at))
      })
}

spec fn gets_as_far(key: Key, host: Int, landed: Int) -> Bool {
  (key is :move(:next(_)) and landed >= host) or (key is :move(:previous(_)) and landed <= host)
}

// The listener was in the ring before this key, and still was at their next or the log's end,
// without having left or entered a dialog.
pub spec fn is_held(session: Session, lap: Lap, at: Int) -> Bool {
  if not (0 < at < session.steps.size) { return false }
  (from, to) = (session.host_at(at - 1), landing(session, at))
  is_in_ring(session, lap, from)
    and is_in_ring(session, lap, to)
    and session.atlas.site[from].dialog == session.atlas.site[to].dialog
}

// The listener is in the ring at this step, and hasn't changed page since `last`.
pub spec fn is_still_in(session: Session, lap: Lap, last: Int, at: Int) -> Bool {
  is_one_visit(session, last, at) and is_in_ring(session, lap, session.host_at(at))
}

// After `last` the listener pressed Tab, and was in the ring again. A row with no key then took
// them out until their next key, and not to where that Tab leads or comes round to.
pub spec fn is_moved_out(session: Session, lap: Lap, last: Int) -> Bool {
  tab = last + 1
  presses_tab(session, tab) and any out in tab + 1..=session.settled(tab) {
    is_still_in(session, lap, last, out - 1)
      and (every later in out..=session.settled(tab) { not is_still_in(session, lap, last, later) })
      and not leads_to_host(session, tab, session.host_at(out))
      and not runs_off_page(session, tab, session.host_at(out))
  }
}

// The listener left with Tab after `last`, and since this step they hadn't clicked, and no Tab had
// gone astray.
pub spec fn may_free_tab(session: Session, lap: Lap, at: Int, last: Int) -> Bool {
  presses_tab(session, last + 1)
    and not is_moved_out(session, lap, last)
    and every later in at..=last {
      0 <= later < session.steps.size
        and session.steps[later].key is not some(:click)
        and if presses_tab(session, later) {
          leads_to_host(session, later, landing(session, later))
        }
    }
}

pub spec fn is_failed_exit(session: Session, lap: Lap, first: Int, last: Int, at: Int) -> Bool {
  not lap.is_whole_page
    and first < at <= last
    and is_attempt(session, lap, at)
    and is_held(session, lap, at)
    and not may_free_tab(session, lap, at, last)
}

// The steps are each of the failed exits, once and in order.
pub spec fn are_failed_exits(
  session: Session,
  lap: Lap,
  first: Int,
  last: Int,
  exits: [Size],
) -> Bool {
  (every at: Size {
    exits.has(at) == is_failed_exit(session, lap, first, last, at)
  })
    and every later in 0..exits.size {
      every earlier in 0..later { exits[earlier] < exits[later] }
    }
}

pub spec fn rests_outside(session: Session, lap: Lap, at: Int) -> Bool {
  0 <= at < session.steps.size
    and rests_at(session, at, session.host_at(at))
    and not is_in_ring(session, lap, session.host_at(at))
}

// In these steps the listener stays on one page, and never rests outside the ring. After their next
// key they're out of it, or have been to another page.
pub spec fn is_stay(session: Session, lap: Lap, first: Int, last: Int) -> Bool {
  0 <= first <= lap.first
    and lap.last <= last < session.steps.size
    and is_one_visit(session, first, last)
    and is_in_ring(session, lap, session.host_at(first))
    and rests_at(session, last, session.host_at(last))
    and (every at in first..=last { not rests_outside(session, lap, at) })
    and (last + 1 == session.steps.size
      or not is_in_ring(session, lap, landing(session, last + 1))
      or not is_one_visit(session, last, session.settled(last + 1)))
}

// On this visit the listener came into the ring at `first`, unless they were there at `earliest`,
// before which the steps belong to another loop.
pub spec fn comes_in_at(session: Session, lap: Lap, earliest: Int, first: Int) -> Bool {
  0 <= earliest <= first < session.steps.size and every at in earliest..first {
    if is_one_visit(session, at, first) and is_in_ring(session, lap, session.host_at(at)) {
      any between in at + 1..first { rests_outside(session, lap, between) }
    }
  }
}

// A loop is a lap, widened to the whole stay in its ring unless that's the whole page.
pub spec fn is_loop(session: Session, found: Loop) -> Bool {
  opaque

  lap = found.lap
  is_real(session, lap)
    and found.closing_host == session.host_at(lap.first)
    and are_failed_exits(session, lap, found.first, found.last, found.failed_exits)
    and if lap.is_whole_page {
      found.first == lap.first and found.last == lap.last
    } else {
      is_stay(session, lap, found.first, found.last)
        and found.is_moved_out == is_moved_out(session, lap, found.last)
    }
}

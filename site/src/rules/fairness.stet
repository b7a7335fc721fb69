// What must never be said of a site. These follow from the definitions of the findings, but are
// worded without them, so that a mistake in a definition is refused here.
import ./announcements { Arrival, hop_ms, is_announced, speaks_for }
import ./atlas { Hop }
import ./audit { Audit }
import ./findings { Finding }
import ./hosts { leads_to_host }
import ./keys { Key }
import ./lap_rules {
  goes_round_page, is_lap, keeps_going, landing, presses_tab, rests_at, rests_on,
}
import ./laps { Lap }
import ./loop_rules {
  is_attempt, is_failed_exit, is_held, is_in_ring, is_loop, is_stay, is_still_in, may_free_tab,
}
import ./loops { Loop }
import ./moves { allows }
import ./repeats { as_spoken, sound_alike }
import ./return_rules { is_page_control, is_sudden_return, runs_off_page }
import ./returns { Return }
import ./session { Session, is_one_visit }

spec fn is_called_trap(audit: Audit, found: Loop) -> Bool {
  audit.findings.has(Finding.focus_loop(found)) and Finding.focus_loop(found).mark() == :trap
}

// A trap rests on two different presses. None of them is a click, typing or Ctrl+Home, or closed a
// dialog, and none but an Escape moved as the page says that it should.
pub proof fn no_trap_without_failed_keys(audit: Audit, found: Loop) {
  require is_called_trap(audit, found)

  spec session = audit.session
  spec site = session.atlas.site
  claim found.failed_exits.size >= 2 and found.failed_exits[0] != found.failed_exits[1]
  claim every at in found.failed_exits {
    0 < at < session.steps.size
      and session.steps[at].key
        is some(:move(:next(_) | :previous(_) | :enter | :escape) | :next_pane)
      and site[session.steps[at - 1].place].dialog == site[landing(session, at)].dialog
      and (session.steps[at].key is some(:move(:escape))
        or not leads_to_host(session, at, landing(session, at)))
  }

  prove is_loop(session, found)
  prove every at in found.failed_exits {
    is_attempt(session, found.lap, at) and is_held(session, found.lap, at)
  }
}

// A key that travels has only failed if something stopped the listener short of where it leads.
pub proof fn no_trap_by_keys_that_got_through(audit: Audit, found: Loop) {
  require is_called_trap(audit, found)

  spec session = audit.session
  claim every at in found.failed_exits {
    every goal in 0..session.atlas.site.size {
      if leads_to_host(session, at, goal) {
        match session.steps[at].key {
          some(:move(:next(_))) => landing(session, at) < goal
          some(:move(:previous(_))) => landing(session, at) > goal
          else => true
        }
      }
    }
  }

  prove is_loop(session, found)
  prove every at in found.failed_exits {
    is_attempt(session, found.lap, at) and is_held(session, found.lap, at)
  }
}

// Coming to a field, or using it, may put the listener inside it. So an Escape there is only held
// against a site if their last key was an Escape too, and hadn't brought them from somewhere else.
pub proof fn no_attempt_by_leaving_a_field(audit: Audit, found: Loop, at: Size) {
  require audit.findings.has(Finding.focus_loop(found)) and found.failed_exits.has(at)

  spec session = audit.session
  spec steps = session.steps
  claim if steps[at].key is some(:move(:escape))
      and session.atlas.site[session.host_at(at - 1)].is_field {
    any last in 0..at {
      session.settled(last) == at - 1
        and steps[last].key is some(:move(:escape))
        and (last == 0 or session.host_at(last - 1) == session.host_at(at - 1))
    }
  }

  prove is_attempt(session, found.lap, at)
}

// A form may refuse to be sent, and show the field to mend. So an Enter that ends on a field is
// only held against a site if it was pressed on that field.
pub proof fn no_attempt_by_sending_a_form(audit: Audit, found: Loop, at: Size) {
  require audit.findings.has(Finding.focus_loop(found)) and found.failed_exits.has(at)

  spec session = audit.session
  spec rest = session.host_at(session.settled(at))
  claim if session.steps[at].key is some(:move(:enter)) and session.atlas.site[rest].is_field {
    rest == session.host_at(at - 1)
  }

  prove is_attempt(session, found.lap, at)
}

// The key tried to leave and the listener stayed, but the loop doesn't hold it against the site.
spec fn is_excused(audit: Audit, found: Loop, at: Int) -> Bool {
  audit.findings.has(Finding.focus_loop(found))
    and not found.lap.is_whole_page
    and found.first < at <= found.last
    and is_attempt(audit.session, found.lap, at)
    and is_held(audit.session, found.lap, at)
    and not found.failed_exits.has(at)
}

// A key is only excused if the listener went on to leave with Tab, and without the mouse.
pub proof fn no_excuse_by_the_mouse(audit: Audit, found: Loop, at: Size) {
  require is_excused(audit, found, at)
  claim presses_tab(audit.session, found.last + 1)
  claim every later in at..=found.last { audit.session.steps[later].key is not some(:click) }

  prove is_loop(audit.session, found)
}

// Nor is it excused unless that Tab itself got out. From its own row, or from one that's where it
// leads, the listener was out of the ring for good, as far as their next key or another page.
pub proof fn no_excuse_by_the_site(audit: Audit, found: Loop, at: Size) {
  require is_excused(audit, found, at)

  spec session = audit.session
  spec tab = found.last + 1
  claim any out in tab..=session.settled(tab) {
    host = session.host_at(out)
    (out == tab or leads_to_host(session, tab, host) or runs_off_page(session, tab, host))
      and every later in out..=session.settled(tab) {
        not is_in_ring(session, found.lap, session.host_at(later))
          or not is_one_visit(session, found.last, later)
      }
  }

  prove is_loop(session, found)
  prove may_free_tab(session, found.lap, at, found.last)
  was_last_in(session, found.lap, found.last, session.settled(tab))
}

proof fn was_last_in(session: Session, lap: Lap, last: Int, end: Int) {
  require last <= end and is_still_in(session, lap, last, last)
  claim any out in last + 1..=end + 1 {
    is_still_in(session, lap, last, out - 1)
      and every later in out..=end { not is_still_in(session, lap, last, later) }
  }

  if not is_still_in(session, lap, last, end) { was_last_in(session, lap, last, end - 1) }
}

// Someone who only went round with one key, however many times, wasn't trapped.
pub proof fn no_trap_by_one_key(audit: Audit, found: Loop) {
  require is_called_trap(audit, found)

  spec steps = audit.session.steps
  claim found.first < found.lap.closing <= found.last < steps.size
  claim every at in found.failed_exits { steps[at].key != steps[found.lap.closing].key }

  prove is_loop(audit.session, found)
  prove every at in found.failed_exits { is_attempt(audit.session, found.lap, at) }
}

// If its page has controls, a trap kept the listener from at least one of them all the while.
pub proof fn no_trap_of_the_whole_page(audit: Audit, found: Loop) {
  require is_called_trap(audit, found)

  spec site = audit.session.atlas.site
  spec hosts = audit.session.atlas.hosts
  spec page = site[found.closing_host].page

  require any element in site { is_page_control(element, page) }

  claim any place in 0..site.size {
    is_page_control(site[place], page)
      and every at in found.first..=found.last { not rests_at(audit.session, at, hosts[place]) }
  }

  spec session = audit.session
  spec lap = found.lap
  prove is_loop(session, found)
  prove is_failed_exit(session, lap, found.first, found.last, found.failed_exits[0])
  prove is_stay(session, lap, found.first, found.last)
    and not goes_round_page(session, lap.first, lap.last)
  top = site.find_where(element => is_page_control(element, page)) else return
  bottom = site.find_last_where(element => is_page_control(element, page)) else return
  missed = if rests_on(session, lap.first, lap.last, hosts[top]) { bottom } else { top }
  prove not rests_on(session, lap.first, lap.last, hosts[missed])
}

// The listener is on another page at this step than at the one before.
spec fn arrives(session: Session, at: Int) -> Bool {
  0 < at < session.steps.size and session.element_at(at - 1).page != session.element_at(at).page
}

// A change of page is never a sudden return, and isn't charged to one.
pub proof fn no_return_by_changing_page(audit: Audit, found: Return, at: Size) {
  require audit.findings.has(Finding.sudden_return(found)) and arrives(audit.session, at)
  claim not (found.step <= at <= (found.recovered else found.step))
}

// No loop spans a change of page, and no key has failed if one came of it before the next key.
pub proof fn no_loop_by_changing_page(audit: Audit, found: Loop, at: Size) {
  require audit.findings.has(Finding.focus_loop(found)) and arrives(audit.session, at)
  claim not (found.first < at <= found.last)
  claim every pressed in found.failed_exits {
    at < pressed or any next in pressed + 1..=at { audit.session.steps[next].key is not none }
  }

  prove is_loop(audit.session, found)
}

// Words that were heard to their end are never new again, and words that were always cut off are
// never wholly a repeat.
pub proof fn no_wrong_repeat(audit: Audit, at: Size) {
  require at < audit.session.steps.size

  spec steps = audit.session.steps
  spec was_finished = any earlier in 0..at {
    sound_alike(steps, earlier, at) and 0 < audit.heard_ms[earlier] == steps[earlier].length_ms
  }

  claim if was_finished { audit.repeated_ms[at] == audit.heard_ms[at] }
  claim if every step in steps { as_spoken(step.speech) returns _ } {
    was_finished or audit.repeated_ms[at] == 0 or audit.repeated_ms[at] < steps[at].length_ms
  }
}

// If the log has a key going where the page says, and speech there before the next key, then no
// route is given a guess for it. Its time is that of speech that was heard there after that key.
pub proof fn no_saving_by_a_guess(audit: Audit, hop: Hop, pressed: Size, at: Size) {
  spec session = audit.session
  spec steps = session.steps

  require 0 < pressed <= at < steps.size and at <= session.settled(pressed)
  require steps[pressed].key == Key.move(hop.move) and not hop.leaves_field()
  require allows(session.atlas.site, steps[pressed - 1].place, hop.move, hop.to.place)
  require steps[pressed - 1].place != steps[at].place
  require steps[at].place == hop.to.place and steps[at].speech != ""

  claim any first in 1..=at {
    steps[first].place == hop.to.place
      and steps[first].speech != ""
      and hop_ms(audit, hop) == steps[first].length_ms
      and any key_at in 1..=first {
        steps[key_at].key == steps[pressed].key and first <= session.settled(key_at)
      }
  }

  spec arrival = Arrival { move: hop.move, place: hop.to.place }
  prove is_announced(session, at, arrival)
  prove any first in 1..=at {
    is_announced(session, first, arrival) and speaks_for(session, first, hop)
  }
}

// Each step went where the page says, was a click, or left the listener where they were and wasn't
// a Tab. That last takes in typing, leaving a field and an announcement with no key.
spec fn behaves(session: Session) -> Bool {
  steps = session.steps
  every at in 1..steps.size {
    (steps[at].key is some(:move(move))
        and allows(session.atlas.site, steps[at - 1].place, move, steps[at].place))
      or steps[at].key is some(:click)
      or (steps[at].place == steps[at - 1].place and not presses_tab(session, at))
  }
}

// Where a page behaves, there's no loop, trap or sudden return.
pub proof fn no_blame_for_a_page_that_behaves(audit: Audit) {
  require behaves(audit.session)
  claim every finding in audit.findings { finding.mark() == :repeat }

  spec session = audit.session
  prove every at in 0..session.steps.size {
    session.steps[session.settled(at)].place == session.steps[at].place
  }

  prove every first in 0..session.steps.size {
    every closing in first + 1..session.steps.size { not is_lap(session, first, closing) }
  } by {
    gets_further(session, first, closing)
  }
}

proof fn gets_further(session: Session, first: Int, last: Int) {
  require behaves(session) and 0 <= first < last < session.steps.size
  require every at in 0..session.steps.size {
    session.steps[session.settled(at)].place == session.steps[at].place
  }

  claim if keeps_going(session, first, last + 1, :forward) {
    session.host_at(first) < session.host_at(last)
  }

  claim if keeps_going(session, first, last + 1, :backward) {
    session.host_at(first) > session.host_at(last)
  }

  if last > first + 1 { gets_further(session, first, last - 1) }
}

// Sudden returns to the top: the listener lands at the start of the page without having asked to.
import ./hosts { arrows_among_items, expected_host, leads_to_host }
import ./moves { destination }
import ./return_rules {
  comes_late, is_at_top, is_on_purpose, is_recovery, is_sudden_return, loses_host, runs_off_page,
}
import ./session { Session, is_one_visit }

pub data Return {
  step: Size,
  lost_host: Size,              // Where the listener had got to on the page.
  recovered: Size?,             // The first step of the visit that's back at that host, or past it.
  has_left_page: Bool = false,  // They went on to another page without having recovered.
}

pub spec fn is_return(session: Session, found: Return) -> Bool {
  loses_host(session, found.step, found.lost_host)
    and is_recovery(session, found.step, found.lost_host, found.recovered)
    and found.has_left_page
      == (found.recovered is none and not is_one_visit(session, found.step, session.steps.size - 1))
}

pub fn find_returns(session: Session) -> List<Return> {
  claim every found in result { is_return(session, found) }
  claim every step in 0..session.steps.size {
    if is_sudden_return(session, step) {
      any found in result { found.step == step }
    }
  }

  claim every later in 0..result.size {
    every earlier in 0..later { result[earlier].step < result[later].step }
  }

  // The site is never blamed for a move down the page, or for one that its structure explains.
  claim every found in result {
    host = session.host_at(found.step)
    host < found.lost_host and not leads_to_host(session, found.step, host)
  }

  var returns = List<Return>()
  for step in 1..session.steps.size {
    lost_host = host_lost_at(session, step) else continue
    returns.push(follow_up(session, step, lost_host))
  }

  returns
}

// If this step is a sudden return, gives the host that the listener lost.
pub fn host_lost_at(session: Session, step: Size) -> Size? {
  require step < session.steps.size
  claim if result is some(lost_host) { loses_host(session, step, lost_host) }
  claim (result is not none) == is_sudden_return(session, step)

  if step == 0 or session.host_at(step) == session.host_at(step - 1) { return none }
  if not is_top(session, session.host_at(step)) or was_asked_for(session, step) { return none }

  // A dialog can be anywhere in the order, so what's lost is the host that it was opened from.
  for before in reverse 0..step {
    if session.page_at(before) != session.page_at(step) { return none }
    if session.element_at(before).dialog is not none { continue }
    host = session.host_at(before)
    return if is_top(session, host) { none } else { host }
  }

  none
}

fn follow_up(session: Session, step: Size, lost_host: Size) -> Return {
  proved require loses_host(session, step, lost_host)
  claim result.step == step and result.lost_host == lost_host and is_return(session, result)

  found = Return { step, lost_host, recovered: none }
  for later in step + 1..session.steps.size {
    if session.page_at(later) != session.page_at(step) {
      return Return { ..found, has_left_page: true }
    }

    is_on_page = session.element_at(later).dialog is none
    if is_on_page and session.host_at(later) >= lost_host {
      return Return { ..found, recovered: later }
    }
  }

  found
}

// The top runs from the page's first element to its first control.
fn is_top(session: Session, place: Size) -> Bool {
  claim result == is_at_top(session.atlas.site, place)

  site = session.atlas.site
  if site[place].dialog is not none { return false }
  page = site[place].page
  if session.atlas.first_controls.get(page) is some(first_control) { return place <= first_control }
  site[..place].find_last_where(above => above.page == page) is none
}

fn was_asked_for(session: Session, step: Size) -> Bool {
  claim result == is_on_purpose(session, step)

  host = session.host_at(step)
  if expected_host(session, step) == host { return true }
  if arrows_among_items(session, step, host) { return true }
  key = session.steps[step].key else return is_late_effect(session, step)
  key is :click | :back(_) | :move(:top | :previous(_)) or wraps_round(session, step, host)
}

// Ctrl+Home, a link to the top or a Tab off the page's end may take effect some rows after its key,
// but only once. Only a link can do so on another page.
fn is_late_effect(session: Session, step: Size) -> Bool {
  claim if session.steps[step].key is none { result == comes_late(session, step) }

  host = session.host_at(step)
  for at in reverse 0..step {
    if session.host_at(at) == host { return false }
    key = session.steps[at].key else continue
    if key != :move(:enter) and not session.stays_on_page(max(at - 1, 0), step) { return false }
    comes_round = key == :move(:next(:control)) and wraps_round(session, at, host)
    return key == :move(:top) or expected_host(session, at) == host or comes_round
  }

  false
}

// Whether a key that led to this host ran off one end of the page and came in at the other, as
// browsers let it.
pub fn wraps_round(session: Session, step: Size, host: Size) -> Bool {
  require step < session.steps.size and host < session.atlas.site.size
  claim result == runs_off_page(session, step, host)

  if step == 0 or expected_host(session, step) is not none { return false }
  (site, from) = (session.atlas.site, session.host_at(step - 1))
  if host == from or site[from].page != site[host].page { return false }
  if site[from].dialog is not none or site[host].dialog is not none { return false }

  match session.steps[step].key {
    some(:move(:next(stop))) => destination(site, host, :previous(stop)) is none
    some(:move(:previous(stop))) => destination(site, host, :next(stop)) is none
    else => false
  }
}

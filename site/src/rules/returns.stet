// Sudden returns to the top: the listener lands at the start of the page without having asked to.
import ./moves { destination }
import ./return_rules {
  comes_late, is_at_top, is_on_purpose, is_recovery, is_sudden_return, loses_place, runs_off_page,
}
import ./session { Session, is_one_visit, should_lead }

pub data Return {
  step: Size,
  lost_place: Size,  // Where the listener had got to on the page.
  recovered: Size?,  // The first step of the visit that's back at that place, or past it.
  has_left_page: Bool = false,  // They went on to another page without having recovered.
}

pub spec fn is_return(session: Session, found: Return) -> Bool {
  loses_place(session, found.step, found.lost_place)
    and is_recovery(session, found.step, found.lost_place, found.recovered)
    and found.has_left_page
      == (found.recovered is none and not is_one_visit(session, found.step, session.steps.size - 1))
}

pub fn find_returns(session: Session) -> List<Return> {
  claim every found in result { is_return(session, found) }
  claim every step in 0..session.steps.size {
    if is_sudden_return(session, step) {
      any found in result { found.step == step }
    }
  }

  claim every later in 0..result.size {
    every earlier in 0..later { result[earlier].step < result[later].step }
  }

  // The site is never blamed for a move down the page, or for one that its structure explains.
  claim every found in result {
    place = session.host_at(found.step)
    place < found.lost_place and not should_lead(session, found.step, place)
  }

  var returns = List<Return>()
  for step in 1..session.steps.size {
    lost_place = place_lost_at(session, step) else continue
    returns.push(follow_up(session, step, lost_place))
  }

  returns
}

// If this step is a sudden return, gives the place that the listener lost.
pub fn place_lost_at(session: Session, step: Size) -> Size? {
  require step < session.steps.size
  claim if result is some(lost_place) { loses_place(session, step, lost_place) }
  claim (result is not none) == is_sudden_return(session, step)

  if step == 0 or session.host_at(step) == session.host_at(step - 1) { return none }
  if not is_top(session, session.host_at(step)) or was_asked_for(session, step) { return none }

  // A dialog can be anywhere in the order, so what's lost is the place that it was opened from.
  for before in reverse 0..step {
    if session.page_at(before) != session.page_at(step) { return none }
    if session.element_at(before).dialog is not none { continue }
    place = session.host_at(before)
    return if is_top(session, place) { none } else { place }
  }

  none
}

fn follow_up(session: Session, step: Size, lost_place: Size) -> Return {
  proved require loses_place(session, step, lost_place)
  claim result.step == step and result.lost_place == lost_place and is_return(session, result)

  found = Return { step, lost_place, recovered: none }
  for later in step + 1..session.steps.size {
    if session.page_at(later) != session.page_at(step) {
      return Return { ..found, has_left_page: true }
    }

    is_on_page = session.element_at(later).dialog is none
    if is_on_page and session.host_at(later) >= lost_place {
      return Return { ..found, recovered: later }
    }
  }

  found
}

// The top runs from the page's first element to its first control.
fn is_top(session: Session, place: Size) -> Bool {
  claim result == is_at_top(session.atlas.site, place)

  site = session.atlas.site
  if site[place].dialog is not none { return false }
  page = site[place].page
  if session.atlas.first_controls.get(page) is some(first_control) { return place <= first_control }
  site[..place].find_last_where(above => above.page == page) is none
}

fn was_asked_for(session: Session, step: Size) -> Bool {
  claim result == is_on_purpose(session, step)

  place = session.host_at(step)
  if session.expected_place(step) == place { return true }
  if session.arrows_among_items(step, place) { return true }
  key = session.steps[step].key else return is_late_effect(session, step)
  key is :click | :back(_) | :move(:top | :previous(_)) or wraps_round(session, step, place)
}

// Ctrl+Home, a link to the top or a Tab off the page's end may take effect some rows after its key,
// but only once. Only a link can do so on another page.
fn is_late_effect(session: Session, step: Size) -> Bool {
  claim if session.steps[step].key is none { result == comes_late(session, step) }

  place = session.host_at(step)
  for at in reverse 0..step {
    if session.host_at(at) == place { return false }
    key = session.steps[at].key else continue
    if key != :move(:enter) and not session.stays_on_page(max(at - 1, 0), step) { return false }
    comes_round = key == :move(:next(:control)) and wraps_round(session, at, place)
    return key == :move(:top) or session.expected_place(at) == place or comes_round
  }

  false
}

// Whether a key that led to this place ran off one end of the page and came in at the other, as
// browsers let it.
pub fn wraps_round(session: Session, step: Size, place: Size) -> Bool {
  require step < session.steps.size and place < session.atlas.site.size
  claim result == runs_off_page(session, step, place)

  if step == 0 or session.expected_place(step) is not none { return false }
  (site, from) = (session.atlas.site, session.host_at(step - 1))
  if place == from or site[from].page != site[place].page { return false }
  if site[from].dialog is not none or site[place].dialog is not none { return false }

  match session.steps[step].key {
    some(:move(:next(stop))) => destination(site, place, :previous(stop)) is none
    some(:move(:previous(stop))) => destination(site, place, :next(stop)) is none
    else => false
  }
}

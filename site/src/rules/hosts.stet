// Where a logged key should have led, for loops, traps and sudden returns.
//
// A place is the very element that a log or a route names. Its host is the field that it's inside,
// or else itself. Findings go by hosts, so that they're the same whether a log names a listbox or
// its option. Routes go by places.
import ./moves { Move, allows, destination }
import ./session { Session }

// By the next key, this step's key had gone from the very place that it was pressed on to the very
// one that the page says, whatever their hosts are.
pub spec fn goes_to_exact_place(session: Session, step: Int) -> Bool {
  steps = session.steps
  0 < step < steps.size
    and steps[step].key is some(:move(move))
    and allows(session.atlas.site, steps[step - 1].place, move, steps[session.settled(step)].place)
}

pub fn went_to_exact_place(session: Session, step: Size) -> Bool {
  require 0 < step < session.steps.size
  claim result == goes_to_exact_place(session, step)

  steps = session.steps
  some(:move(move)) = steps[step].key else return false
  destination(session.atlas.site, steps[step - 1].place, move) == steps[session.settled(step)].place
}

// The key sets off from the field that it's pressed in, and not from the element inside it.
//
// A field comes before its contents in the element order. So going forward from an option leaves
// the field behind, but going backward would only find the field that the listener is already in.
// A backward key therefore sets off from the field, unless the log shows it stopping inside, as at
// the part of a date before. Enter does too, if the element has no target of its own.
spec fn acts_on_host(session: Session, step: Int, move: Move) -> Bool {
  (move is :previous(_) and not goes_to_exact_place(session, step))
    or (move == :enter and session.element_at(step - 1).target is none)
}

// The site's structure says that this step's key leads to that host, or to an element inside it.
pub spec fn leads_to_host(session: Session, step: Int, host: Int) -> Bool {
  if not (0 < step < session.steps.size) { return false }
  some(:move(move)) = session.steps[step].key else return false
  from = if acts_on_host(session, step, move) {
    session.host_at(step - 1)
  } else {
    session.steps[step - 1].place
  }

  any place, its_host in session.atlas.hosts {
    its_host == host and allows(session.atlas.site, from, move, place)
  }
}

pub fn expected_host(session: Session, step: Size) -> Size? {
  require step < session.steps.size
  claim if result is some(host) { leads_to_host(session, step, host) }
  claim every host: Size {
    if leads_to_host(session, step, host) { result == host }
  }

  if step == 0 { return none }
  some(:move(move)) = session.steps[step].key else return none
  (atlas, place, host) = (session.atlas, session.steps[step - 1].place, session.host_at(step - 1))
  is_from_host = match move {
    :previous(_) => host != place and not went_to_exact_place(session, step)
    :enter => atlas.site[place].target is none
    else => false
  }

  atlas.hosts[try destination(atlas.site, if is_from_host { host } else { place }, move)]
}

// This step's key is an arrow, and that host and the one it was pressed on are both items. Such an
// arrow is the widget's, so the page's order doesn't say where it should lead.
pub spec fn picks_item(session: Session, step: Int, host: Int) -> Bool {
  site = session.atlas.site
  0 < step < session.steps.size
    and 0 <= host < site.size
    and session.steps[step].key is some(:move(:next(:element) | :previous(:element)))
    and site[session.host_at(step - 1)].is_item
    and site[host].is_item
}

pub fn arrows_among_items(session: Session, step: Size, host: Size) -> Bool {
  require step < session.steps.size and host < session.atlas.site.size
  claim result == picks_item(session, step, host)

  site = session.atlas.site
  if step == 0 or not site[host].is_item { return false }
  site[session.host_at(step - 1)].is_item
    and session.steps[step].key is some(key)
    and key.is_arrow()
}

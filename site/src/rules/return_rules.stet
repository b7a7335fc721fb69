// What a sudden return is. Nothing here calls the code in returns.stet, which is proved against it.
import ./hosts { leads_to_host, picks_item }
import ./moves { allows }
import ./session { Session, is_one_visit }
import ./structure { Element }

// The place isn't in a dialog, and has no control above it on its page. A page with no controls has
// only its first element for a top.
pub spec fn is_at_top(site: [Element], place: Int) -> Bool {
  if not (0 <= place < site.size) { return false }
  page = site[place].page
  site[place].dialog is none
    and (every above in 0..place { not is_page_control(site[above], page) })
    and ((every above in 0..place { site[above].page != page })
      or any element in site { is_page_control(element, page) })
}

pub spec fn is_page_control(element: Element, page: Text) -> Bool {
  element.page == page and element.is_focusable and element.dialog is none
}

// The key had nothing left to find, and `to` is at the other end of the page.
pub spec fn runs_off_page(session: Session, step: Int, to: Int) -> Bool {
  site = session.atlas.site
  if not (0 < step < session.steps.size and 0 <= to < site.size) { return false }
  from = session.host_at(step - 1)
  from != to
    and site[from].page == site[to].page
    and site[from].dialog is none
    and site[to].dialog is none
    and every other in 0..site.size { not leads_to_host(session, step, other) }
    and match session.steps[step].key {
      some(:move(:next(stop))) => every other in 0..site.size {
        not allows(site, to, :previous(stop), other)
      }
      some(:move(:previous(stop))) => every other in 0..site.size {
        not allows(site, to, :next(stop), other)
      }
      else => false
    }
}

// The step has no key of its own. The last key was Ctrl+Home, leads to where the step lands or was
// a Tab that comes round to there, and the listener hasn't been there since it was pressed. Only
// Enter can take effect after a change of page.
pub spec fn comes_late(session: Session, step: Int) -> Bool {
  0 <= step < session.steps.size and any pressed in 0..step {
    host = session.host_at(step)
    key = session.steps[pressed].key
    (key is some(:move(:top))
        or leads_to_host(session, pressed, host)
        or (key is some(:move(:next(:control))) and runs_off_page(session, pressed, host)))
      and (key is some(:move(:enter)) or is_one_visit(session, max(pressed - 1, 0), step))
      and (every later in pressed + 1..=step { session.steps[later].key is none })
      and every since in pressed..step { session.host_at(since) != host }
  }
}

pub spec fn is_on_purpose(session: Session, step: Int) -> Bool {
  0 <= step < session.steps.size
    and (session.steps[step].key is some(:click | :back(_) | :move(:top | :previous(_)))
      or leads_to_host(session, step, session.host_at(step))
      or picks_item(session, step, session.host_at(step))
      or runs_off_page(session, step, session.host_at(step))
      or comes_late(session, step))
}

pub spec fn is_on_page(session: Session, step: Int) -> Bool {
  0 <= step < session.steps.size and session.atlas.site[session.host_at(step)].dialog is none
}

// The step lands at the top unasked, and the last host on the page before it, in the same visit,
// was lower down.
pub spec fn loses_host(session: Session, step: Int, lost_host: Int) -> Bool {
  0 < step < session.steps.size
    and is_at_top(session.atlas.site, session.host_at(step))
    and not is_at_top(session.atlas.site, lost_host)
    and not is_on_purpose(session, step)
    and any before in 0..step {
      session.host_at(before) == lost_host
        and is_one_visit(session, before, step)
        and is_on_page(session, before)
        and every between in before + 1..step { not is_on_page(session, between) }
    }
}

pub spec fn is_sudden_return(session: Session, step: Int) -> Bool {
  any lost_host in 0..session.atlas.site.size { loses_host(session, step, lost_host) }
}

spec fn is_back(session: Session, step: Int, lost_host: Int) -> Bool {
  is_on_page(session, step) and session.host_at(step) >= lost_host
}

// It's the first later step of the visit that's back at the lost host or past it, or none if there
// isn't one.
pub spec fn is_recovery(session: Session, step: Int, lost_host: Int, recovered: Size?) -> Bool {
  (if recovered is some(back) {
    step < back and is_one_visit(session, step, back) and is_back(session, back, lost_host)
  })
    and every later in step + 1..(recovered else session.steps.size) {
      not (is_one_visit(session, step, later) and is_back(session, later, lost_host))
    }
}

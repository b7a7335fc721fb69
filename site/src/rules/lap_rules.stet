// What a lap is. Nothing here calls the code in laps.stet, which is proved against it.
import ./hosts { goes_to_exact_place, leads_to_host }
import ./keys { Direction, Key }
import ./return_rules { is_on_page, is_page_control, is_sudden_return, runs_off_page }
import ./session { Session, is_one_visit }
import ./structure { Element }

// The listener's host once a step's key had had its effect.
pub spec fn landing(session: Session, at: Int) -> Int {
  if 0 <= at < session.steps.size { session.host_at(session.settled(at)) } else { -1 }
}

// The listener was on this host at this step, and until their next key or the log's end.
pub spec fn rests_at(session: Session, at: Int, host: Int) -> Bool {
  0 <= at < session.steps.size
    and session.host_at(at) == host
    and (at + 1 == session.steps.size or session.steps[at + 1].key is not none)
}

pub spec fn presses_tab(session: Session, at: Int) -> Bool {
  0 <= at < session.steps.size
    and session.steps[at].key is some(:move(:next(:control) | :previous(:control)))
}

// The key moved the listener, or was a Tab that went nowhere though the page hadn't ended. One that
// goes as it should from one part of a field to another is neither.
pub spec fn is_plain_stride(session: Session, at: Int) -> Bool {
  if not (0 < at < session.steps.size) or session.steps[at].key is none { return false }
  if landing(session, at) != session.host_at(at - 1) { return true }
  presses_tab(session, at)
    and not goes_to_exact_place(session, at)
    and (not is_on_page(session, at)
      or any host in 0..session.atlas.site.size { leads_to_host(session, at, host) })
}

spec fn travels(session: Session, at: Int, direction: Direction) -> Bool {
  0 <= at < session.steps.size and match direction {
    :forward => session.steps[at].key is some(:move(:next(_)))
    :backward => session.steps[at].key is some(:move(:previous(_)))
  }
}

// After this step, and before the next key or change of page, the page threw the listener to the
// top.
pub spec fn is_thrown(session: Session, at: Int) -> Bool {
  0 <= at < session.steps.size and any later in at + 1..=session.settled(at) {
    is_one_visit(session, at, later) and is_sudden_return(session, later)
  }
}

// The first of those throws was from this host.
pub spec fn is_thrown_from(session: Session, at: Int, host: Int) -> Bool {
  0 <= at < session.steps.size and any later in at + 1..=session.settled(at) {
    is_one_visit(session, at, later)
      and is_sudden_return(session, later)
      and session.host_at(later - 1) == host
      and every earlier in at + 1..later { not is_sudden_return(session, earlier) }
  }
}

// The step changes page, or its key ended in a throw or took the listener some other way than this.
pub spec fn ends_run(session: Session, at: Int, direction: Direction) -> Bool {
  if not (0 <= at < session.steps.size) { return false }
  if not is_one_visit(session, max(at - 1, 0), at) { return true }
  session.steps[at].key is not none
    and (is_thrown(session, at)
      or (is_plain_stride(session, at) and not travels(session, at, direction)))
}

// The listener kept going one way, and these two keys running were thrown from the same host.
spec fn are_thrown_alike(session: Session, one: Int, other: Int) -> Bool {
  one < other
    and (any host in 0..session.atlas.site.size {
      is_thrown_from(session, one, host) and is_thrown_from(session, other, host)
    })
    and any direction: Direction {
      travels(session, one, direction)
        and travels(session, other, direction)
        and every between in one + 1..other { not ends_run(session, between, direction) }
    }
}

// Both keys of such a pair were pulled back, as they could have been anywhere on the page.
pub spec fn is_pulled_back(session: Session, at: Int) -> Bool {
  any other in 0..session.steps.size {
    are_thrown_alike(session, other, at) or are_thrown_alike(session, at, other)
  }
}

// A lap passes over any other key.
pub spec fn is_stride(session: Session, at: Int) -> Bool {
  is_plain_stride(session, at) or (at > 0 and is_pulled_back(session, at))
}

// The key travels that way, and wasn't followed by a single throw to the top.
pub spec fn heads(session: Session, at: Int, direction: Direction) -> Bool {
  travels(session, at, direction) and (not is_thrown(session, at) or is_pulled_back(session, at))
}

// The listener sets off from `first`, and until `end` they stay on that page and every stride heads
// one way.
pub spec fn keeps_going(session: Session, first: Int, end: Int, direction: Direction) -> Bool {
  first + 1 < end
    and is_one_visit(session, first, end - 1)
    and is_stride(session, first + 1)
    and every at in first + 1..end {
      if is_stride(session, at) { heads(session, at, direction) }
    }
}

// The listener keeps going one way from `first`, and the key at `closing` brings them back there.
pub spec fn is_lap(session: Session, first: Int, closing: Int) -> Bool {
  0 <= first < closing < session.steps.size
    and is_one_visit(session, first, session.settled(closing))
    and is_stride(session, closing)
    and landing(session, closing) == session.host_at(first)
    and any direction: Direction { keeps_going(session, first, closing + 1, direction) }
}

// The listener rested on this host at one of these steps.
pub spec fn rests_on(session: Session, first: Int, last: Int, host: Int) -> Bool {
  any at in first..=last { rests_at(session, at, host) }
}

// The steps run off an end of the page and aren't pulled back, or take in both its first control
// and its last.
pub spec fn goes_round_page(session: Session, first: Int, last: Int) -> Bool {
  if not (0 <= first < session.steps.size) { return false }
  (site, page) = (session.atlas.site, session.element_at(first).page)
  (any at in first + 1..=last { runs_off_page(session, at, landing(session, at)) })
    or ((any place in 0..site.size {
      is_first_control(site, page, place)
        and rests_on(session, first, last, session.atlas.hosts[place])
    })
      and any place in 0..site.size {
        is_last_control(site, page, place)
          and rests_on(session, first, last, session.atlas.hosts[place])
      })
}

spec fn is_first_control(site: [Element], page: Text, place: Int) -> Bool {
  0 <= place < site.size
    and is_page_control(site[place], page)
    and every above in 0..place { not is_page_control(site[above], page) }
}

spec fn is_last_control(site: [Element], page: Text, place: Int) -> Bool {
  0 <= place < site.size
    and is_page_control(site[place], page)
    and every below in place + 1..site.size { not is_page_control(site[below], page) }
}

// The key closed the lap, or took the listener against its own direction on the way.
pub spec fn goes_round(session: Session, first: Int, closing: Int, key: Key) -> Bool {
  any at in first + 1..=closing {
    0 < at < session.steps.size
      and session.steps[at].key == key
      and (at == closing
        or (key is :move(:next(_)) and landing(session, at) < session.host_at(at - 1))
        or (key is :move(:previous(_)) and landing(session, at) > session.host_at(at - 1)))
  }
}

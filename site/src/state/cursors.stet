// The two cursors, A and B, and the two ways from one to the other.
import ../rules/costs { cost_of }
import ../rules/findings { Stretch }
import ../rules/session { Session }
import ../rules/short_cuts { short_cut }
import ./study

pub var stretch = longest_walk(study.audit.session)

pub live taken = cost_of(study.audit, @stretch)
pub live shortest = short_cut(study.audit, @stretch)

// A is always the earlier cursor, so they trade names if one is moved past the other.
pub fn put(one: Size, other: Size) {
  @stretch = Stretch { from: min(one, other), to: max(one, other) }
}

// These keep their names, so they take the other cursor along if it's in the way.
pub fn put_a(step: Size) { put(step, max(step, @stretch.to)) }
pub fn put_b(step: Size) { put(min(step, @stretch.from), step) }

pub fn start_over() { @stretch = longest_walk(study.audit.session) }

// The longest stretch in which the listener did nothing but travel. There the comparison with the
// shortest route is fairest, since none of the keys were doing the task itself.
fn longest_walk(session: Session) -> Stretch {
  var longest = Stretch { from: 0, to: 0 }, from: Size = 0
  for to in 1..session.steps.size {
    if session.steps[to].key?.direction() is none { from = to }
    if to - from > longest.to - longest.from { longest = Stretch { from, to } }
  }

  longest
}

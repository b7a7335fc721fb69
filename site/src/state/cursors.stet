// The two cursors, A and B, and the two ways from one to the other.
import ../rules/findings { Stretch }
import ./study

pub var stretch = study.audit.longest_walk()

pub live taken = study.audit.cost(@stretch)
pub live shortest = study.audit.short_cut(@stretch)

// A is always the earlier cursor, so they trade names if one is moved past the other.
pub fn put(one: Size, other: Size) {
  @stretch = Stretch { from: min(one, other), to: max(one, other) }
}

// These keep their names, so they take the other cursor along if it's in the way.
pub fn put_a(step: Size) { put(step, max(step, @stretch.to)) }
pub fn put_b(step: Size) { put(min(step, @stretch.from), step) }

pub fn start_over() { @stretch = study.audit.longest_walk() }

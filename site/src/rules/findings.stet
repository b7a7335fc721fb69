// Everything that's marked on the timeline, in one list.
import ./blocks { Block, find_blocks }
import ./loops { Loop, find_loops }
import ./returns { Return, find_returns }
import ./session { Session }

// The steps after `from`, up to and including `to`. The listener is already at `from` when a
// stretch begins, so that step's key and speech aren't part of it.
pub data Stretch { from: Size, to: Size } where from <= to

pub type Finding = repeat(Block) | focus_loop(Loop) | sudden_return(Return)
pub type Mark = repeat | focus_loop | trap | sudden_return

pub fn Finding.mark(self) -> Mark {
  match self {
    :repeat(_) => :repeat
    :focus_loop(found) => if found.is_trap() { :trap } else { :focus_loop }
    :sudden_return(_) => :sudden_return
  }
}

pub fn Finding.stretch(self) -> Stretch {
  match self {
    :repeat(block) => Stretch { from: block.first - 1, to: block.last }
    :focus_loop(found) => Stretch { from: found.first, to: found.last }
    :sudden_return(found) => Stretch { from: found.step - 1, to: found.recovered else found.step }
  }
}

pub fn find_all(session: Session, heard_ms: [Size]) -> List<Finding> {
  var findings = find_returns(session).map(found => Finding.sudden_return(found))
  findings += find_loops(session).map(found => Finding.focus_loop(found))
  findings += find_blocks(session.steps, heard_ms).map(block => Finding.repeat(block))
  findings.sorted_by(finding => finding.stretch().from)
}

// Everything that's marked on the timeline, in one list.
import ./blocks { Block, begins_repeat, find_blocks, is_block }
import ./lap_rules { is_lap }
import ./loop_rules { is_loop }
import ./loops { Loop, find_loops }
import ./return_rules { is_sudden_return }
import ./returns { Return, find_returns, is_return }
import ./session { Session }

// The steps after `from`, up to and including `to`. The listener is already at `from` when a
// stretch begins, so that step's key and speech aren't part of it.
pub data Stretch { from: Size, to: Size } where from <= to

pub type Finding = repeat(Block) | focus_loop(Loop) | sudden_return(Return)
pub type Mark = repeat | focus_loop | trap | sudden_return

pub fn Finding.mark(self) -> Mark {
  claim (result == :trap) == (self is :focus_loop(found) and found.failed_exits.size >= 2)
  claim (result == :repeat) == (self is :repeat(_))
  claim (result == :sudden_return) == (self is :sudden_return(_))

  match self {
    :repeat(_) => :repeat
    :focus_loop(found) => if found.is_trap() { :trap } else { :focus_loop }
    :sudden_return(_) => :sudden_return
  }
}

pub fn Finding.stretch(self) -> Stretch {
  claim match self {
    :repeat(block) => result.from + 1 == block.first and result.to == block.last
    :focus_loop(found) => result.from == found.first and result.to == found.last
    :sudden_return(found) =>
      result.from + 1 == found.step and result.to == (found.recovered else found.step)
  }

  match self {
    :repeat(block) => Stretch { from: block.first - 1, to: block.last }
    :focus_loop(found) => Stretch { from: found.first, to: found.last }
    :sudden_return(found) => Stretch { from: found.step - 1, to: found.recovered else found.step }
  }
}

pub spec fn is_shown(session: Session, heard_ms: [Size], finding: Finding) -> Bool {
  match finding {
    :repeat(block) => is_block(session.steps, heard_ms, block)
    :focus_loop(found) => is_loop(session, found)
    :sudden_return(found) => is_return(session, found)
  }
}

// Every repeat, lap and sudden return in the log has a finding.
pub spec fn miss_nothing(session: Session, heard_ms: [Size], findings: [Finding]) -> Bool {
  (every step in 0..session.steps.size {
    if begins_repeat(session.steps, heard_ms, step) {
      any finding in findings {
        finding is :repeat(block) and block.first <= step <= block.last
      }
    }
  })
    and (every closing in 0..session.steps.size {
      every first in 0..closing {
        if is_lap(session, first, closing) {
          any finding in findings {
            finding is :focus_loop(found) and found.first < closing and first < found.last
          }
        }
      }
    })
    and every step in 0..session.steps.size {
      if is_sudden_return(session, step) {
        any finding in findings { finding is :sudden_return(found) and found.step == step }
      }
    }
}

// No two findings of one kind are about the same step.
pub spec fn count_once(findings: [Finding]) -> Bool {
  every one in 0..findings.size {
    every other in 0..findings.size { one == other or are_apart(findings[one], findings[other]) }
  }
}

spec fn are_apart(one: Finding, other: Finding) -> Bool {
  match (one, other) {
    (:repeat(a), :repeat(b)) => a.last < b.first or b.last < a.first
    (:focus_loop(a), :focus_loop(b)) => a.last <= b.first or b.last <= a.first
    (:sudden_return(a), :sudden_return(b)) => a.step != b.step
    else => true
  }
}

pub fn find_all(session: Session, heard_ms: [Size]) -> List<Finding> {
  require heard_ms.size == session.steps.size
  claim every finding in result { is_shown(session, heard_ms, finding) }
  claim miss_nothing(session, heard_ms, result)
  claim count_once(result)

  var findings = find_returns(session).map(found => Finding.sudden_return(found))
  findings += find_loops(session).map(found => Finding.focus_loop(found))
  findings += find_blocks(session.steps, heard_ms).map(block => Finding.repeat(block))
  prove miss_nothing(session, heard_ms, findings)
  findings.sorted_by(finding => finding.stretch().from)
}

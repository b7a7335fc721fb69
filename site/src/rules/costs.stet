// The keys and the listening that the whole task cost, or a stretch of it.
import ./audit { Audit }
import ./findings { Finding, Stretch }

pub data Cost {
  keys: Int = 0,
  other_keys: Int = 0,  // Those of the keys that aren't moves, such as typing.
  clicks: Int = 0,
  heard_ms: Int = 0,
  repeated_ms: Int = 0,
  cut_off_ms: Int = 0,
}

// What the steps from `start` up to `end` add up to.
spec fn is_cost_of(audit: Audit, start: Size, end: Size, cost: Cost) -> Bool {
  if not (start <= end <= audit.session.steps.size) { return false }
  steps = audit.session.steps[start..end]
  cost.heard_ms == audit.heard_ms[start..end].sum(ms => Int(ms))
    and cost.repeated_ms == audit.repeated_ms[start..end].sum(ms => Int(ms))
    and cost.heard_ms + cost.cut_off_ms == steps.sum(step => Int(step.length_ms))
    and cost.clicks == steps.count(step => step.key is some(:click))
    and cost.keys + cost.clicks == steps.count(step => step.key is not none)
    and cost.keys - cost.other_keys == steps.count(step => {
      is_in_dialog = audit.session.atlas.site[step.place].dialog is not none
      step.key is some(:move(move)) and not (move == :top and is_in_dialog)
    })
}

// No figure is negative, and no more is heard again than was heard.
spec fn is_possible(cost: Cost) -> Bool {
  0 <= cost.repeated_ms <= cost.heard_ms and cost.cut_off_ms >= 0
}

pub fn total_cost(audit: Audit) -> Cost {
  spec steps = audit.session.steps
  claim is_cost_of(audit, 0, steps.size, result) and is_possible(result)

  // A client is never told of more listening than the recording had time for.
  claim any step in steps {
    result.heard_ms <= step.at_ms + step.length_ms - steps[0].at_ms
  }

  proof one_voice(audit, steps.size)
  cost_of_steps(audit, 0, audit.session.steps.size)
}

// Announcements never overlap, so the first few add up to no more than the time until one ends.
proof fn one_voice(audit: Audit, count: Size) {
  require 1 <= count <= audit.heard_ms.size

  spec steps = audit.session.steps
  claim any at in 0..count {
    audit.heard_ms[..count].sum(ms => Int(ms))
      <= steps[at].at_ms + audit.heard_ms[at] - steps[0].at_ms
  }

  if count > 1 { one_voice(audit, count - 1) }
}

pub fn cost_of(audit: Audit, stretch: Stretch) -> Cost {
  require stretch.to < audit.session.steps.size
  claim is_cost_of(audit, stretch.from + 1, stretch.to + 1, result) and is_possible(result)

  cost_of_steps(audit, stretch.from + 1, stretch.to + 1)
}

fn cost_of_steps(audit: Audit, start: Size, end: Size) -> Cost {
  require start <= end <= audit.session.steps.size
  claim is_cost_of(audit, start, end, result) and is_possible(result)

  steps = audit.session.steps[start..end]
  heard_ms = audit.heard_ms[start..end].sum(ms => Int(ms))
  Cost {
    keys: steps.count(step => step.key is some(key) and key != :click),
    other_keys: steps.count(step => match step.key {
      some(:move(:top)) => audit.session.atlas.site[step.place].dialog is not none
      some(:next_pane | :back(_) | :other(_)) => true
      else => false
    }),
    clicks: steps.count(step => step.key is some(:click)),
    heard_ms,
    repeated_ms: audit.repeated_ms[start..end].sum(ms => Int(ms)),
    cut_off_ms: steps.sum(step => Int(step.length_ms)) - heard_ms,
  }
}

// Traps come first, since they can end a task, and then whatever took longest to hear.
pub fn worst_first(audit: Audit) -> List<Finding> {
  claim is_permutation(result, audit.findings)
  claim every at in 1..result.size {
    if result[at].mark() == :trap { result[at - 1].mark() == :trap }
  }

  audit.findings.sorted_by(
    finding => (finding.mark() != :trap, -cost_of(audit, finding.stretch()).heard_ms)
  )
}

// What each page cost the listener. A log row counts wholly toward the page that it ends on.
import fields
import ./audit { Audit }

pub data PageCost {
  page: Text,
  first_step: Size,
  visits: Int = 0,
  keys: Int = 0,
  heard_ms: Int = 0,
  repeated_ms: Int = 0,
}

pub PageCost is fields.Fields

// Among the steps before `end`, the figures are those of just the ones on that page.
spec fn is_page_cost(audit: Audit, end: Int, cost: PageCost) -> Bool {
  session = audit.session
  if not (cost.first_step < end <= session.steps.size) { return false }
  here = range_list(0, end).filter(at => session.page_at(at) == cost.page)
  session.page_at(cost.first_step) == cost.page
    and (every at in 0..cost.first_step { session.page_at(at) != cost.page })
    and cost.visits == here.count(at => at == 0 or session.page_at(at - 1) != cost.page)
    and cost.keys == here.count(at => session.steps[at].key is some(key) and key != :click)
    and cost.heard_ms == here.sum(at => Int(audit.heard_ms[at]))
    and cost.repeated_ms == here.sum(at => Int(audit.repeated_ms[at]))
}

pub fn by_page(audit: Audit) -> List<PageCost> {
  spec count = audit.session.steps.size
  claim every cost in result { is_page_cost(audit, count, cost) }

  // Each page that was visited has one row, in order of first visit.
  claim every at in 0..count {
    any cost in result { cost.page == audit.session.page_at(at) }
  }

  claim every later in 0..result.size {
    every earlier in 0..later { result[earlier].first_step < result[later].first_step }
  }

  // Nothing is lost between the pages, or counted twice.
  claim result.sum(cost => cost.keys) == audit.total().keys
  claim result.sum(cost => cost.heard_ms) == audit.total().heard_ms
  claim result.sum(cost => cost.repeated_ms) == audit.total().repeated_ms

  session = audit.session
  var costs = List<PageCost>(), rows = Map<Text, Size>()
  for at, step in session.steps {
    page = session.page_at(at)
    row = rows.get_or_insert(page, costs.size)
    if row == costs.size { costs.push(PageCost { page, first_step: at }) }

    edit cost = costs[row]
    if at == 0 or session.changes_page(at) { cost.visits += 1 }
    if step.key is some(key) and key != :click { cost.keys += 1 }
    cost.heard_ms += audit.heard_ms[at]
    cost.repeated_ms += audit.repeated_ms[at]
  }

  costs
}

// What each page cost the listener. A log row counts wholly toward the page that it ends on.
import fields
import ./audit { Audit }
import ./costs { total_cost }

pub data PageCost {
  page: Text,
  first_step: Size,
  visits: Int = 0,
  keys: Int = 0,
  heard_ms: Int = 0,
  repeated_ms: Int = 0,
}

pub PageCost is fields.Fields

// Among the steps before `end`, the figures are those of just the ones on that page.
spec fn is_page_cost(audit: Audit, end: Int, cost: PageCost) -> Bool {
  (session, page, first) = (audit.session, cost.page, cost.first_step)
  if not (first <= end <= session.steps.size) { return false }
  since = range_list(first, end)
  is_on(audit, first, page)
    and (every at in 0..first { not is_on(audit, at, page) })
    and cost.visits == since.count(at => is_on(audit, at, page) and not is_on(audit, at - 1, page))
    and cost.keys == since.count(at => {
      is_on(audit, at, page) and session.steps[at].key is some(key) and key != :click
    })
    and cost.heard_ms
      == since.sum(at => if is_on(audit, at, page) { Int(audit.heard_ms[at]) } else { 0 })
    and cost.repeated_ms
      == since.sum(at => if is_on(audit, at, page) { Int(audit.repeated_ms[at]) } else { 0 })
}

spec fn is_on(audit: Audit, at: Int, page: Text) -> Bool {
  (site, steps) = (audit.session.atlas.site, audit.session.steps)
  0 <= at < steps.size and site[steps[at].place].page == page
}

pub fn by_page(audit: Audit) -> List<PageCost> {
  spec count = audit.session.steps.size
  claim every cost in result { is_page_cost(audit, count, cost) }

  // Each page that was visited has one row, in order of first visit.
  claim every at in 0..count {
    any cost in result { cost.page == audit.session.page_at(at) }
  }

  claim every later in 0..result.size {
    every earlier in 0..later { result[earlier].first_step < result[later].first_step }
  }

  // Nothing is lost between the pages, or counted twice.
  claim result.sum(cost => cost.keys) == total_cost(audit).keys
  claim result.sum(cost => cost.heard_ms) == total_cost(audit).heard_ms
  claim result.sum(cost => cost.repeated_ms) == total_cost(audit).repeated_ms

  session = audit.session
  var costs = List<PageCost>(), rows = Map<Text, Size>()
  for at in 0..session.steps.size {
    // `costs` is the answer for the steps so far, and `rows` says where each page is in it.
    invariant every cost in costs { cost.first_step < at and is_page_cost(audit, at, cost) }
    invariant every name, row in rows { row < costs.size and costs[row].page == name }
    invariant every row, cost in costs { rows.get(cost.page) == row }
    invariant every done in 0..at { rows.has(session.page_at(done)) }
    invariant every later in 0..costs.size {
      every earlier in 0..later { costs[earlier].first_step < costs[later].first_step }
    }

    invariant costs.sum(cost => cost.keys)
      == session.steps[..at].count(done => done.key is some(key) and key != :click)
    invariant costs.sum(cost => cost.heard_ms) == audit.heard_ms[..at].sum(ms => Int(ms))
    invariant costs.sum(cost => cost.repeated_ms) == audit.repeated_ms[..at].sum(ms => Int(ms))

    page = session.page_at(at)
    row = rows.get_or_insert(page, costs.size)
    if row == costs.size { costs.push(PageCost { page, first_step: at }) }
    prove every cost in costs { cost.page == page or is_page_cost(audit, at + 1, cost) } by {
      others_are_unchanged(audit, at, cost)
    }

    costs[row].add_step(audit, at)
  }

  costs
}

fn PageCost.add_step(edit self, audit: Audit, at: Size) {
  proved require at < audit.session.steps.size and audit.session.page_at(at) == @page
  proved require is_page_cost(audit, at, self)
  claim is_page_cost(audit, at + 1, self)

  if at == 0 or audit.session.changes_page(at) { @visits += 1 }
  if audit.session.steps[at].key is some(key) and key != :click { @keys += 1 }
  @heard_ms += audit.heard_ms[at]
  @repeated_ms += audit.repeated_ms[at]
}

proof fn others_are_unchanged(audit: Audit, at: Size, cost: PageCost) {
  require at < audit.session.steps.size and is_page_cost(audit, at, cost)
  claim cost.page == audit.session.page_at(at) or is_page_cost(audit, at + 1, cost)
}

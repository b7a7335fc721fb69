// A session with all that's been worked out from it, and the sums that the page shows.
import ./announcements { Announcements, are_announcements, hop_ms }
import ./atlas { Hop, Spot }
import ./findings { Finding, Stretch, count_once, find_all, is_shown, miss_nothing }
import ./listening
import ./repeats
import ./route { is_route }
import ./session { Session }
import ./structure { Element, Page, pages_of }

pub type Audit {
  pub readonly session: Session,
  pub readonly heard_ms: List<Size>,     // For each step.
  pub readonly repeated_ms: List<Size>,  // For each step.
  pub readonly findings: List<Finding>,
  pub readonly pages: List<Page>,
  pub readonly announcements: Announcements,
}
  claim @heard_ms.size == @session.steps.size
  claim every at in 0..@heard_ms.size { @heard_ms[at] == listening.heard_ms(@session, at) }
  claim @repeated_ms.size == @heard_ms.size
  claim every at in 0..@heard_ms.size {
    repeats.is_repeat(@session.steps, @heard_ms, at, @repeated_ms[at])
  }
  claim every finding in @findings { is_shown(@session, @heard_ms, finding) }
  claim miss_nothing(@session, @heard_ms, @findings) and count_once(@findings)
  claim are_announcements(@session, @announcements.firsts, @session.steps.size)

pub fn Audit.new(take session: Session) -> Audit {
  claim result.session == session

  heard_ms = List.filled_by(session.steps.size, at => listening.heard_ms(session, at))
  repeated_ms = repeats.repeated_ms(session.steps, heard_ms)
  findings = find_all(session, heard_ms)
  announcements = Announcements(session)
  pages = pages_of(session.atlas.site)
  Audit { session, heard_ms, repeated_ms, findings, pages, announcements }
}

pub data Cost {
  keys: Int = 0,
  other_keys: Int = 0,  // Those of the keys that aren't moves, such as typing.
  clicks: Int = 0,
  heard_ms: Int = 0,
  repeated_ms: Int = 0,
  cut_off_ms: Int = 0,
}

// What the steps from `start` up to `end` add up to.
spec fn is_cost_of(audit: Audit, start: Size, end: Size, cost: Cost) -> Bool {
  if not (start <= end <= audit.session.steps.size) { return false }
  steps = audit.session.steps[start..end]
  cost.heard_ms == audit.heard_ms[start..end].sum(ms => Int(ms))
    and cost.repeated_ms == audit.repeated_ms[start..end].sum(ms => Int(ms))
    and cost.heard_ms + cost.cut_off_ms == steps.sum(step => Int(step.length_ms))
    and cost.clicks == steps.count(step => step.key is some(:click))
    and cost.keys + cost.clicks == steps.count(step => step.key is not none)
    and cost.keys - cost.other_keys == steps.count(step => {
      is_in_dialog = audit.session.atlas.site[step.place].dialog is not none
      step.key is some(:move(move)) and not (move == :top and is_in_dialog)
    })
}

// No figure is negative, and no more is heard again than was heard.
spec fn is_possible(cost: Cost) -> Bool {
  0 <= cost.repeated_ms <= cost.heard_ms and cost.cut_off_ms >= 0
}

pub fn Audit.total(self) -> Cost {
  spec steps = @session.steps
  claim is_cost_of(self, 0, steps.size, result) and is_possible(result)

  // A client is never told of more listening than the recording had time for.
  claim any step in steps {
    result.heard_ms <= step.at_ms + step.length_ms - steps[0].at_ms
  }

  proof one_voice(self, steps.size)
  @cost_of_steps(0, @session.steps.size)
}

// Announcements never overlap, so the first few add up to no more than the time until one ends.
proof fn one_voice(audit: Audit, count: Size) {
  require 1 <= count <= audit.heard_ms.size

  spec steps = audit.session.steps
  claim any at in 0..count {
    audit.heard_ms[..count].sum(ms => Int(ms))
      <= steps[at].at_ms + audit.heard_ms[at] - steps[0].at_ms
  }

  if count > 1 { one_voice(audit, count - 1) }
}

pub fn Audit.cost(self, stretch: Stretch) -> Cost {
  require stretch.to < @session.steps.size
  claim is_cost_of(self, stretch.from + 1, stretch.to + 1, result) and is_possible(result)

  @cost_of_steps(stretch.from + 1, stretch.to + 1)
}

fn Audit.cost_of_steps(self, start: Size, end: Size) -> Cost {
  require start <= end <= @session.steps.size
  claim is_cost_of(self, start, end, result) and is_possible(result)

  steps = @session.steps[start..end]
  heard_ms = @heard_ms[start..end].sum(ms => Int(ms))
  Cost {
    keys: steps.count(step => step.key is some(key) and key != :click),
    other_keys: steps.count(step => match step.key {
      some(:move(:top)) => @session.atlas.site[step.place].dialog is not none
      some(:next_pane | :back(_) | :other(_)) => true
      else => false
    }),
    clicks: steps.count(step => step.key is some(:click)),
    heard_ms,
    repeated_ms: @repeated_ms[start..end].sum(ms => Int(ms)),
    cut_off_ms: steps.sum(step => Int(step.length_ms)) - heard_ms,
  }
}

// Traps come first, since they can end a task, and then whatever took longest to hear.
pub fn Audit.worst_first(self) -> List<Finding> {
  claim is_permutation(result, @findings)
  claim every at in 1..result.size {
    if result[at].mark() == :trap { result[at - 1].mark() == :trap }
  }

  @findings.sorted_by(finding => (finding.mark() != :trap, -@cost(finding.stretch()).heard_ms))
}

pub data Route { hops: List<Hop>, speech_ms: Int }

// The site allows the route and no route has fewer keys, or else there's no route at all.
spec fn is_shortest(site: [Element], from: Int, answer: Route?, to: Int) -> Bool {
  (if answer is some(found) { is_route(site, from, found.hops, to) }) and every other: List<Hop> {
    if is_route(site, from, other, to) { answer is some(found) and found.hops.size <= other.size }
  }
}

pub fn Audit.route(self, from: Size, to: Size) -> Route? {
  require from < @session.atlas.site.size and to < @session.atlas.site.size
  spec site = @session.atlas.site
  claim is_shortest(site, from, result, to)
  claim if result is some(found) { found.speech_ms == found.hops.sum(hop => hop_ms(self, hop)) }

  // No route with as few keys is quicker.
  claim if result is some(found) {
    every other: List<Hop> {
      if is_route(site, from, other, to) and other.size == found.hops.size {
        found.speech_ms <= other.sum(hop => hop_ms(self, hop))
      }
    }
  }

  // Nobody is told that there's no way, unless a dialog or a change of page stands between the two
  // elements.
  claim if site[from].page == site[to].page and site[from].dialog == site[to].dialog {
    result is not none
  }

  // A route changes page only where the element order says that Enter does.
  claim if result is some(found) {
    every hop in found.hops {
      site[hop.from.place].page == site[hop.to.place].page
        or (hop.move == :enter and site[hop.from.place].opens == site[hop.to.place].page)
    }
  }

  // No route slips into a dialog, or out of one, by a key that only travels.
  claim if result is some(found) {
    every hop in found.hops {
      site[hop.from.place].dialog == site[hop.to.place].dialog or hop.move is :enter | :escape
    }
  }

  // Outside fields and dialogs, the page's start is never more than a key away.
  spec is_start = site[to].page == site[from].page
    and site[to].dialog is none
    and every above in 0..to {
      site[above].page != site[to].page or site[above].dialog is not none
    }

  claim if is_start and site[from].dialog is none and not site[from].is_field {
    result is some(found) and found.hops.size <= 1
  }

  // No route begins by typing into the field that it starts on.
  claim if site[from].is_field and result is some(found) and found.hops.first() is some(hop) {
    hop.move is :next(:control) | :previous(:control) | :enter | :escape
  }

  spec by_top = [Hop { from: Spot { place: from }, move: :top, to: Spot { place: to } }]
  prove if is_start and site[from].dialog is none and not site[from].is_field {
    is_route(site, from, by_top, to)
  }

  hops = try route.shortest(@session.atlas, from, to, hop => hop_ms(self, hop))
  speech_ms = hops.sum(hop => hop_ms(self, hop))
  Route { hops, speech_ms }
}

// The shortest way from where a stretch began to where it ended.
pub fn Audit.short_cut(self, stretch: Stretch) -> Route? {
  require stretch.to < @session.steps.size
  spec steps = @session.steps
  claim is_shortest(@session.atlas.site, steps[stretch.from].place, result, steps[stretch.to].place)

  @route(@session.steps[stretch.from].place, @session.steps[stretch.to].place)
}

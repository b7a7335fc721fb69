// The shortest route between two elements, found by a breadth-first search.
import ./atlas { Atlas, Hop }
import ./moves { Move, allows, destination }
import ./structure { Element }

// The hops join up, from one place to the other, and the page allows each of them.
pub spec fn is_route(page: [Element], from: Int, hops: [Hop], to: Int) -> Bool {
  if hops.is_empty() { return from == to }
  hops[0].from == from
    and hops[hops.size - 1].to == to
    and (every at in 1..hops.size { hops[at - 1].to == hops[at].from })
    and every hop in hops { allows(page, hop.from, hop.move, hop.to) }
}

// Returns a route with the fewest keys. Among those, it prefers the one with the least speech,
// going by how long each element takes to announce.
pub fn shortest(atlas: Atlas, from: Size, to: Size, speech_ms: [Int]) -> List<Hop>? {
  require from < atlas.page.size and to < atlas.page.size
  claim if result is some(hops) { is_route(atlas.page, from, hops, to) }
  claim every other: List<Hop> {
    if is_route(atlas.page, from, other, to) { result is some(hops) and hops.size <= other.size }
  }

  claim if atlas.page[from].dialog == atlas.page[to].dialog { result is not none }

  visits = explore(atlas, from, speech_ms)
  proof arrows_reach(atlas, visits, from, to)
  prove every other: List<Hop> {
    if is_route(atlas.page, from, other, to) { is_within(visits, to, other.size) }
  } by {
    none_is_shorter(atlas, visits, from, other, to)
  }

  if visits[to] is none { return none }
  trace_back(atlas, visits, from, to)
}

// The best way found to a place. Only the start has no last hop.
data Visit { keys: Size, speech_ms: Int, last_hop: Hop? }

spec fn is_within(visits: [Visit?], place: Int, keys: Int) -> Bool {
  0 <= place < visits.size and visits[place] is some(visit) and visit.keys <= keys
}

spec fn is_at(visits: [Visit?], place: Int, keys: Int) -> Bool {
  0 <= place < visits.size and visits[place] is some(visit) and visit.keys == keys
}

// Each visit is the start, or is an allowed hop away from a visit that took one key fewer.
spec fn lead_back(atlas: Atlas, visits: [Visit?], start: Int) -> Bool {
  visits.size == atlas.page.size and is_at(visits, start, 0) and every place in 0..visits.size {
    if visits[place] is some(visit) {
      if visit.last_hop is some(hop) {
        hop.to == place
          and allows(atlas.page, hop.from, hop.move, place)
          and is_at(visits, hop.from, visit.keys - 1)
      } else {
        place == start and visit.keys == 0
      }
    }
  }
}

// No exit from this place is a short cut.
spec fn is_settled(atlas: Atlas, visits: [Visit?], place: Int) -> Bool {
  if 0 <= place < min(visits.size, atlas.exits.size) and visits[place] is some(visit) {
    every hop in atlas.exits[place] { is_within(visits, hop.to, visit.keys + 1) }
  } else {
    true
  }
}

fn explore(atlas: Atlas, start: Size, speech_ms: [Int]) -> List<Visit?> {
  require start < atlas.page.size
  claim lead_back(atlas, result, start)
  claim every place in 0..result.size { is_settled(atlas, result, place) }

  var visits: List<Visit?> = List.filled(atlas.page.size, none)
  visits[start] = Visit { keys: 0, speech_ms: 0, last_hop: none }
  var frontier: List<Size> = [start], keys: Size = 0
  while not frontier.is_empty() {
    // The search spreads one key at a time, and everything behind its frontier is settled.
    invariant lead_back(atlas, visits, start)
      and is_frontier(visits, frontier, keys)
      and every place in 0..visits.size {
        if is_within(visits, place, keys - 1) { is_settled(atlas, visits, place) }
      }

    var reached = List<Size>()
    for at, place in frontier {
      invariant every other in frontier { is_at(visits, other, keys) }
      invariant every other in 0..visits.size {
        if is_within(visits, other, keys) {
          is_settled(atlas, visits, other)
            or any later in at..frontier.size { frontier[later] == other }
        }
      }

      try_exits(atlas, start, place, keys, speech_ms, edit visits, edit reached)
    }

    frontier = reached
    keys += 1
  }

  visits
}

// The places are those that took this many keys, and no visit took more.
spec fn is_frontier(visits: [Visit?], places: [Size], keys: Int) -> Bool {
  (every place in places { is_at(visits, place, keys) }) and every place: Size {
    if place < visits.size and visits[place] is some(visit) {
      visit.keys < keys or places.has(place)
    }
  }
}

// A place's count of keys never changes once it's known, and each new one is `keys`.
spec fn only_adds(before: [Visit?], after: [Visit?], keys: Int) -> Bool {
  before.size == after.size and every place in 0..before.size {
    if before[place] is some(visit) {
      is_at(after, place, visit.keys)
    } else {
      after[place] is none or is_at(after, place, keys)
    }
  }
}

fn try_exits(
  atlas: Atlas,
  start: Size,
  place: Size,
  keys: Size,
  speech_ms: [Int],
  edit visits: List<Visit?>,
  edit reached: List<Size>,
) {
  proved require lead_back(atlas, visits, start) and is_frontier(visits, reached, keys + 1)
  proved require is_at(visits, place, keys)
  claim lead_back(atlas, visits, start) and is_frontier(visits, reached, keys + 1)
  claim only_adds(old visits, visits, keys + 1) and is_settled(atlas, visits, place)

  so_far = visits[place]?.speech_ms else panic("the frontier has been visited")
  for at, hop in atlas.exits[place] {
    invariant only_adds(old visits, visits, keys + 1)
    invariant every done in 0..at { is_within(visits, atlas.exits[place][done].to, keys + 1) }

    offer = Visit { keys: keys + 1, speech_ms: so_far + speech_ms[hop.to], last_hop: hop }
    if visits[hop.to] is some(known) {
      if known.keys == offer.keys and offer.speech_ms < known.speech_ms { visits[hop.to] = offer }
    } else {
      visits[hop.to] = offer
      reached.push(hop.to)
    }
  }
}

fn trace_back(atlas: Atlas, visits: [Visit?], start: Size, end: Size) -> List<Hop> {
  proved require lead_back(atlas, visits, start) and end < visits.size and visits[end] is not none
  claim is_route(atlas.page, start, result, end) and is_at(visits, end, result.size)

  var hops = List<Hop>(), place = end
  while visits[place]?.last_hop is some(hop) {
    invariant is_route(atlas.page, place, hops, end)
    invariant place < visits.size
      and visits[place] is some(visit)
      and is_at(visits, end, visit.keys + hops.size)

    hops.insert(0, hop)
    place = hop.from
  }

  hops
}

proof fn none_is_shorter(atlas: Atlas, visits: [Visit?], start: Int, hops: [Hop], end: Int) {
  require visits.size == atlas.page.size and is_at(visits, start, 0)
  require every place in 0..visits.size { is_settled(atlas, visits, place) }
  claim if is_route(atlas.page, start, hops, end) { is_within(visits, end, hops.size) }

  if hops.last() is some(last) {
    none_is_shorter(atlas, visits, start, hops[..hops.size - 1], last.from)
  }
}

// The arrows alone lead to everything that's in the same dialog, or in none.
proof fn arrows_reach(atlas: Atlas, visits: [Visit?], from: Size, to: Size) {
  require visits.size == atlas.page.size and from < visits.size and to < visits.size
  require visits[from] is not none
  require every place in 0..visits.size { is_settled(atlas, visits, place) }
  claim if atlas.page[from].dialog == atlas.page[to].dialog { visits[to] is not none }
  decreases (to - from).abs()

  if from == to or atlas.page[from].dialog != atlas.page[to].dialog { return }
  arrow = if from < to { Move.next(:element) } else { Move.previous(:element) }
  if destination(atlas.page, from, arrow) is some(next) { arrows_reach(atlas, visits, next, to) }
}

// The shortest route between two elements, found by a breadth-first search.
import ./atlas { Atlas, Hop, Spot, can_press }
import ./moves { Move, destination }
import ./structure { Element }

// How long a hop takes to announce.
type Timing = pure fn(Hop) -> Int uses nothing

// A route that starts on a field starts inside it, and ends on reaching its goal, inside or not.
pub spec fn is_route(site: [Element], from: Int, hops: [Hop], to: Int) -> Bool {
  if hops.is_empty() { return from == to }
  (start, end) = (hops[0].from, hops[hops.size - 1].to)
  0 <= from < site.size
    and start.place == from
    and start.is_inside == site[from].is_field
    and end.place == to
    and is_path(site, start.slot(), hops, end.slot())
}

// The hops join up, from one slot to the other, and each of them can be pressed.
pub spec fn is_path(site: [Element], from: Int, hops: [Hop], to: Int) -> Bool {
  if hops.is_empty() { return from == to }
  hops[0].from.slot() == from
    and hops[hops.size - 1].to.slot() == to
    and (every at in 1..hops.size { hops[at - 1].to == hops[at].from })
    and every hop in hops { can_press(site, hop) }
}

// Returns a route with the fewest keys. Among those, it prefers the one with the least speech,
// going by how long each hop takes to announce.
pub fn shortest(atlas: Atlas, from: Size, to: Size, hop_ms: Timing) -> List<Hop>? {
  require from < atlas.site.size and to < atlas.site.size
  claim if result is some(hops) { is_route(atlas.site, from, hops, to) }
  claim every other: List<Hop> {
    if is_route(atlas.site, from, other, to) { result is some(hops) and hops.size <= other.size }
  }

  claim if result is some(hops) {
    every other: List<Hop> {
      if is_route(atlas.site, from, other, to) and other.size == hops.size {
        hops.sum(hop_ms) <= other.sum(hop_ms)
      }
    }
  }

  claim if atlas.site[from].layer() == atlas.site[to].layer() { result is not none }

  start = Spot { place: from, is_inside: atlas.site[from].is_field }
  bests = explore(atlas, start.slot(), hop_ms)
  if start.is_inside {
    proof one_key_reaches(atlas, hop_ms, bests, Hop {
      from: start,
      move: :escape,
      to: Spot { place: from },
    })
  }

  proof arrows_reach(atlas, hop_ms, bests, from, to)
  prove every other: List<Hop> {
    if is_route(atlas.site, from, other, to) {
      is_as_good(bests, (other.last()?.to else start).slot(), other.size, other.sum(hop_ms))
    }
  } by {
    none_is_shorter(atlas, hop_ms, bests, start.slot(), other, (other.last()?.to else start).slot())
  }

  trace_back(atlas, hop_ms, bests, start.slot(), try better_end(bests, to))
}

// The best way found to a slot. Only the start has no last hop.
data Best { keys: Size, speech_ms: Int, last_hop: Hop? }

// Of a place's two slots, the one that was reached with fewer keys, or else with less speech.
fn better_end(bests: [Best?], place: Size) -> Size? {
  (outside, inside) = (Spot { place }.slot(), Spot { place, is_inside: true }.slot())
  match (bests[outside], bests[inside]) {
    (none, none) => none
    (some(_), none) => outside
    (some(on), some(within)) if (on.keys, on.speech_ms) < (within.keys, within.speech_ms) => outside
    else => inside
  }
}

spec fn is_within(bests: [Best?], slot: Int, keys: Int) -> Bool {
  0 <= slot < bests.size and bests[slot] is some(best) and best.keys <= keys
}

// The slot was reached with fewer keys, or with as many and no more speech.
spec fn is_as_good(bests: [Best?], slot: Int, keys: Int, speech_ms: Int) -> Bool {
  0 <= slot < bests.size
    and bests[slot] is some(best)
    and (best.keys < keys or (best.keys == keys and best.speech_ms <= speech_ms))
}

spec fn speech_at(bests: [Best?], slot: Int) -> Int {
  if 0 <= slot < bests.size and bests[slot] is some(best) { best.speech_ms } else { 0 }
}

spec fn is_at(bests: [Best?], slot: Int, keys: Int) -> Bool {
  0 <= slot < bests.size and bests[slot] is some(best) and best.keys == keys
}

// Each slot that was reached is the start, or is an allowed hop from one that took a key fewer.
spec fn lead_back(atlas: Atlas, hop_ms: Timing, bests: [Best?], start: Int) -> Bool {
  bests.size == atlas.exits.size and is_at(bests, start, 0) and every slot in 0..bests.size {
    if bests[slot] is some(best) {
      if best.last_hop is some(hop) {
        hop.to.slot() == slot
          and can_press(atlas.site, hop)
          and is_at(bests, hop.from.slot(), best.keys - 1)
          and best.speech_ms == speech_at(bests, hop.from.slot()) + hop_ms(hop)
      } else {
        slot == start and best.keys == 0 and best.speech_ms == 0
      }
    }
  }
}

// No exit from this slot is a short cut.
spec fn is_settled(atlas: Atlas, hop_ms: Timing, bests: [Best?], slot: Int) -> Bool {
  if 0 <= slot < min(bests.size, atlas.exits.size) and bests[slot] is some(best) {
    every hop in atlas.exits[slot] {
      is_as_good(bests, hop.to.slot(), best.keys + 1, best.speech_ms + hop_ms(hop))
    }
  } else {
    true
  }
}

fn explore(atlas: Atlas, start: Size, hop_ms: Timing) -> List<Best?> {
  require start < atlas.exits.size
  claim lead_back(atlas, hop_ms, result, start)
  claim every slot in 0..result.size { is_settled(atlas, hop_ms, result, slot) }

  var bests: List<Best?> = List.filled(atlas.exits.size, none)
  bests[start] = Best { keys: 0, speech_ms: 0, last_hop: none }
  var frontier: List<Size> = [start], keys: Size = 0
  while not frontier.is_empty() {
    // The search spreads one key at a time, and everything behind its frontier is settled.
    invariant lead_back(atlas, hop_ms, bests, start)
      and is_frontier(bests, frontier, keys)
      and every slot in 0..bests.size {
        if is_within(bests, slot, keys - 1) { is_settled(atlas, hop_ms, bests, slot) }
      }

    var reached = List<Size>()
    for at, slot in frontier {
      invariant every other in 0..bests.size {
        if is_within(bests, other, keys) {
          is_settled(atlas, hop_ms, bests, other)
            or any later in at..frontier.size { frontier[later] == other }
        }
      }

      try_exits(atlas, start, slot, keys, hop_ms, edit bests, edit reached)
    }

    frontier = reached
    keys += 1
  }

  bests
}

// The slots are those that took this many keys, and none took more.
spec fn is_frontier(bests: [Best?], slots: [Size], keys: Int) -> Bool {
  (every slot in slots { is_at(bests, slot, keys) }) and every slot: Size {
    if slot < bests.size and bests[slot] is some(best) { best.keys < keys or slots.has(slot) }
  }
}

// A slot's count of keys never changes once it's known, and each new one is `keys`.
spec fn only_adds(before: [Best?], after: [Best?], keys: Int) -> Bool {
  before.size == after.size and every slot in 0..before.size {
    if before[slot] is some(best) {
      is_at(after, slot, best.keys)
        and speech_at(after, slot) <= best.speech_ms
        and (best.keys == keys or after[slot] == best)
    } else {
      after[slot] is none or is_at(after, slot, keys)
    }
  }
}

fn try_exits(
  atlas: Atlas,
  start: Size,
  slot: Size,
  keys: Size,
  hop_ms: Timing,
  edit bests: List<Best?>,
  edit reached: List<Size>,
) {
  proved require lead_back(atlas, hop_ms, bests, start) and is_frontier(bests, reached, keys + 1)
  proved require is_at(bests, slot, keys)
  claim lead_back(atlas, hop_ms, bests, start) and is_frontier(bests, reached, keys + 1)
  claim only_adds(old bests, bests, keys + 1) and is_settled(atlas, hop_ms, bests, slot)

  so_far = bests[slot]?.speech_ms else panic("the frontier has been reached")
  for at, hop in atlas.exits[slot] {
    invariant only_adds(old bests, bests, keys + 1)
    invariant every done in 0..at {
      tried = atlas.exits[slot][done]
      is_as_good(bests, tried.to.slot(), keys + 1, so_far + hop_ms(tried))
    }

    to = hop.to.slot()
    if bests[to] is some(nearer) and nearer.keys <= keys { continue }  // It needn't be timed.
    offer = Best { keys: keys + 1, speech_ms: so_far + hop_ms(hop), last_hop: hop }
    if bests[to] is some(known) {
      if offer.speech_ms < known.speech_ms { bests[to] = offer }
    } else {
      bests[to] = offer
      reached.push(to)
    }
  }
}

fn trace_back(atlas: Atlas, hop_ms: Timing, bests: [Best?], start: Size, end: Size) -> List<Hop> {
  proved require lead_back(atlas, hop_ms, bests, start)
    and end < bests.size
    and bests[end] is not none
  claim is_path(atlas.site, start, result, end) and is_at(bests, end, result.size)
  claim speech_at(bests, end) == result.sum(hop_ms)

  var hops = List<Hop>(), slot = end
  while bests[slot]?.last_hop is some(hop) {
    invariant is_path(atlas.site, slot, hops, end)
    invariant slot < bests.size
      and bests[slot] is some(best)
      and is_at(bests, end, best.keys + hops.size)
      and speech_at(bests, end) == best.speech_ms + hops.sum(hop_ms)

    hops.insert(0, hop)
    slot = hop.from.slot()
  }

  hops
}

proof fn none_is_shorter(
  atlas: Atlas,
  hop_ms: Timing,
  bests: [Best?],
  start: Int,
  hops: [Hop],
  end: Int,
) {
  require bests.size == atlas.exits.size and is_as_good(bests, start, 0, 0)
  require every slot in 0..bests.size { is_settled(atlas, hop_ms, bests, slot) }
  claim if is_path(atlas.site, start, hops, end) {
    is_as_good(bests, end, hops.size, hops.sum(hop_ms))
  }

  if hops.last() is some(last) {
    spec before = hops[..hops.size - 1]
    none_is_shorter(atlas, hop_ms, bests, start, before, last.from.slot())
    prove hops.sum(hop_ms) == before.sum(hop_ms) + hop_ms(last)
    prove if is_path(atlas.site, start, hops, end) {
      is_path(atlas.site, start, before, last.from.slot())
        and atlas.exits[last.from.slot()].has(last)
    }
  }
}

proof fn one_key_reaches(atlas: Atlas, hop_ms: Timing, bests: [Best?], hop: Hop) {
  require bests.size == atlas.exits.size and can_press(atlas.site, hop)
  require bests[hop.from.slot()] is not none and is_settled(atlas, hop_ms, bests, hop.from.slot())
  claim bests[hop.to.slot()] is not none
}

// From outside any field, the arrows alone lead to everything that's in the same layer.
proof fn arrows_reach(atlas: Atlas, hop_ms: Timing, bests: [Best?], from: Size, to: Size) {
  require bests.size == atlas.exits.size and from < atlas.site.size and to < atlas.site.size
  require bests[Spot { place: from }.slot()] is not none
  require every slot in 0..bests.size { is_settled(atlas, hop_ms, bests, slot) }
  claim if atlas.site[from].layer() == atlas.site[to].layer() {
    bests[Spot { place: to }.slot()] is not none
  }

  decreases (to - from).abs()

  if from == to or atlas.site[from].layer() != atlas.site[to].layer() { return }
  move = if from < to { Move.next(:element) } else { Move.previous(:element) }
  next = destination(atlas.site, from, move) else return
  one_key_reaches(atlas, hop_ms, bests, Hop {
    from: Spot { place: from },
    move,
    to: Spot { place: next },
  })

  arrows_reach(atlas, hop_ms, bests, next, to)
}

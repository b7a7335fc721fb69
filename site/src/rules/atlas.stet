// Every key that a route can use, and what the findings need to know of the site. It's worked out
// once, so that a search needn't scan the site again.
import ./moves {
  Move, all_moves, allows, are_first_stops, destinations, first_stops, is_destination,
}
import ./structure { Element }

// Where a listener is on a route. Inside a field, most keys would type.
pub data Spot { place: Size, is_inside: Bool = false }

// A spot's position in a list that has both of each element's.
pub fn Spot.slot(self) -> Int {
  2 * Int(@place) + if @is_inside { 1 } else { 0 }
}

// One key press.
pub data Hop { from: Spot, move: Move, to: Spot }

pub fn Hop.leaves_field(self) -> Bool { @from.is_inside and @move == :escape }

// The definition of a key in a route. From inside a field only Tab, Shift+Tab and Enter travel, and
// Escape leaves it without moving. Only those four keys lead to the inside of a field.
pub spec fn can_press(site: [Element], hop: Hop) -> Bool {
  Hop { from, move, to } = hop
  if from.is_inside and not (from.place < site.size and site[from.place].is_field) { return false }
  if from.is_inside and move == :escape { return to.place == from.place and not to.is_inside }
  allows(site, from.place, move, to.place) and match move {
    :next(:control) | :previous(:control) | :enter | :escape =>
      to.is_inside == site[to.place].is_field
    else => not from.is_inside and not to.is_inside
  }
}

pub type Atlas {
  pub readonly site: List<Element>,
  pub readonly exits: List<List<Hop>>,
  pub readonly hosts: List<Size>,  // For each element, the field that it's inside, or else itself.
  pub readonly first_controls: Map<Text, Size>,  // For each page that has any.
}
  claim are_first_stops(@site, :control, @first_controls)
  claim @hosts.size == @site.size and are_hosts(@site, @hosts)
  claim @exits.size == 2 * @site.size
  claim every slot in 0..@exits.size { are_exits(@site, slot, @exits[slot]) }

// The hops are just those that can be pressed in that slot.
pub spec fn are_exits(site: [Element], slot: Int, hops: [Hop]) -> Bool {
  (every hop in hops { hop.from.slot() == slot and can_press(site, hop) }) and every other: Hop {
    if other.from.slot() == slot and can_press(site, other) { hops.has(other) }
  }
}

pub fn Atlas.new(take site: List<Element>) -> Atlas {
  claim result.site == site

  by_move = all_moves.map(move => destinations(site, move))
  var exits = List<List<Hop>>()
  for place, element in site {
    places = by_move.map(of_move => of_move[place])
    exits.push(exits_from(site, Spot { place }, places))
    exits.push(
      if element.is_field { exits_from(site, Spot { place, is_inside: true }, places) } else { [] }
    )
  }

  first_controls = first_stops(site, :control)
  hosts = hosts_of(site)
  Atlas { site, exits, hosts, first_controls }
}

// An element's host is itself or a field above it in its layer, and hosts keep that layer's order.
spec fn are_hosts(site: [Element], hosts: [Size]) -> Bool {
  hosts.size <= site.size and every place, host in hosts {
    host <= place
      and (host == place or site[host].is_field)
      and site[host].layer() == site[place].layer()
      and every above in 0..place {
        if site[above].layer() == site[place].layer() { hosts[above] <= host }
      }
  }
}

// A container's contents come straight after it, so an element can only be inside the host of the
// one above. Going by layers keeps a dialog's elements apart from a field that contains it.
fn hosts_of(site: [Element]) -> List<Size> {
  claim result.size == site.size and are_hosts(site, result)

  aboves = destinations(site, :previous(:element))
  var hosts = List<Size>()
  for place, element in site {
    host = if aboves[place] is some(above) { hosts[above] } else { place }
    is_inside = site[host].is_field and element.parent is some(parent) and parent >= host
    hosts.push(if is_inside { host } else { place })
  }

  hosts
}

// `places` has each move's destination.
fn exits_from(site: [Element], from: Spot, places: [Size?]) -> List<Hop> {
  proved require from.place < site.size and (site[from.place].is_field or not from.is_inside)
  proved require places.size == all_moves.size
  proved require every at, move in all_moves { is_destination(site, from.place, move, places[at]) }
  claim are_exits(site, from.slot(), result)

  var hops = List<Hop>()
  for at, move in all_moves {
    invariant every other: Hop {
      if other.from == from and all_moves[..at].has(other.move) and can_press(site, other) {
        hops.has(other)
      }
    }

    if spot_after(site, from, move, places[at]) is some(to) { hops.push(Hop { from, move, to }) }
  }

  hops
}

fn spot_after(site: [Element], from: Spot, move: Move, destination: Size?) -> Spot? {
  if from.is_inside and move == :escape { return Spot { place: from.place } }
  moves_focus = move is :next(:control) | :previous(:control) | :enter | :escape
  if from.is_inside and not moves_focus { return none }
  place = try destination
  Spot { place, is_inside: moves_focus and site[place].is_field }
}

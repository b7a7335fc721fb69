// Every move that a page allows, worked out once, so that a search needn't scan the page again.
import ./moves { Move, all_moves, allows, destinations, is_destination }
import ./structure { Element }

// One key press.
pub data Hop { from: Size, move: Move, to: Size }

pub type Atlas { pub readonly page: List<Element>, pub readonly exits: List<List<Hop>> }
  claim @exits.size == @page.size
  claim every from in 0..@page.size { are_exits(@page, from, @exits[from]) }

// The hops are all allowed from that place, and reach everywhere that's one key away from it.
pub spec fn are_exits(page: [Element], from: Int, hops: [Hop]) -> Bool {
  (every hop in hops { hop.from == from and allows(page, from, hop.move, hop.to) })
    and every move: Move {
      every to: Size {
        if allows(page, from, move, to) {
          any hop in hops { hop.to == to }
        }
      }
    }
}

pub fn Atlas.new(take page: List<Element>) -> Atlas {
  claim result.page == page

  by_move = all_moves.map(move => destinations(page, move))
  var exits = List<List<Hop>>()
  for from in 0..page.size {
    exits.push(exits_from(page, from, by_move.map(places => places[from])))
  }

  Atlas { page, exits }
}

// `places` has each move's destination.
fn exits_from(page: [Element], from: Size, places: [Size?]) -> List<Hop> {
  proved require places.size == all_moves.size
  proved require every at, move in all_moves { is_destination(page, from, move, places[at]) }
  claim are_exits(page, from, result)

  var hops = List<Hop>()
  for at, move in all_moves {
    invariant every tried in all_moves[..at] {
      every to: Size {
        if allows(page, from, tried, to) {
          any hop in hops { hop.to == to }
        }
      }
    }

    if places[at] is some(to) { hops.push(Hop { from, move, to }) }
  }

  hops
}

import ./fixtures { shop }

fn link(id: Str) -> Element { Element { id, role: "link", name: id, is_focusable: true } }
fn field(id: Str) -> Element { Element { ..link(id), is_field: true } }
fn heading(id: Str) -> Element { Element { id, role: "heading", name: id, kind: :heading(2) } }

fn moves_between(site: [Element], from: Size, to: Size) -> List<Move>? {
  hops = try shortest(Atlas(site), from, to, hop => if hop.leaves_field() { 0 } else { 1000 })
  hops.map(hop => hop.move)
}

test "a route jumps by a heading where that saves keys" {
  expect moves_between(shop(), 1, 8) == [Move.next(:heading), Move.next(:control)]
  expect moves_between(shop(), 1, 7) == [Move.next(:level(2))]
}

test "a route to where the listener already is takes no keys" {
  expect moves_between(shop(), 6, 6)?.size == 0
}

test "a route goes into a dialog by its opener, and out by Escape" {
  expect moves_between(shop(), 8, 12) == [Move.next(:control), Move.enter, Move.next(:control)]
  expect moves_between(shop(), 12, 13) == [Move.escape, Move.next(:control)]
}

test "there's no route into a dialog that nothing opens" {
  var site = shop()
  site[9].target = none
  expect moves_between(site, 0, 11) is none
}

test "a route may overshoot and step back" {
  site = [link("a"), link("b"), link("c"), link("d"), heading("end")]
  expect moves_between(site, 0, 3) == [Move.next(:heading), Move.previous(:control)]
}

// The route from the first of four elements to the last, given how long each takes to announce.
fn places_passed(atlas: Atlas, speech_ms: [Int]) -> List<Size>? {
  shortest(atlas, 0, 3, hop => speech_ms[hop.to.place])?.map(hop => hop.to.place)
}

test "of two routes with the same keys, the one with less speech wins" {
  atlas = Atlas([link("a"), link("b"), heading("c"), link("d")])
  expect places_passed(atlas, [1, 900, 100, 1]) == [2, 3]
  expect places_passed(atlas, [1, 100, 900, 1]) == [1, 3]
}

test "Enter and Escape lead into a field, and Enter travels from inside one" {
  var site = shop()
  site[9].is_field = true
  site[11].is_field = true
  expect moves_between(site, 9, 10) == [Move.enter, Move.escape, Move.previous(:element)]
  expect moves_between(site, 12, 7) == [Move.escape, Move.escape, Move.previous(:heading)]
}

test "of two ways to a field with the same keys, the one with less speech wins" {
  atlas = Atlas([link("a"), link("b"), heading("c"), field("d")])
  expect places_passed(atlas, [1, 900, 100, 1]) == [2, 3]
  expect places_passed(atlas, [1, 100, 900, 1]) == [1, 3]
}

// A slow, plain model of routes. The proofs begin at a Session, so these tests begin at the sheets,
// with a made-up site and listener that share no code with the rules.
import ./announcements { hop_ms, hop_speech }
import ./atlas { Hop }
import ./audit { Audit }
import ./costs { total_cost }
import ./draws { Part, Parts, Press, parts_sheet }
import ./findings { Stretch }
import ./fixtures { audit_of, full_log }
import ./keys { Key }
import ./short_cuts { route_between, short_cut }

// Enter on an element may open a page, at its start or at a target.
type Number = Int where 0 <= it < 12
data Opening { page: Number, target: Number? }
type ModelPage = List<(Part, Opening?)>
type SmallPage = ModelPage where 1 <= it.size <= 4
type SmallSite = List<SmallPage> where 1 <= it.size <= 3

fn one_page(parts: [Part]) -> List<ModelPage> { [parts.map(part => (part, none))] }

// A page's number, and an element's on that page.
data Position { page: Int, row: Int }

fn opened_by(site: [ModelPage], opening: Opening) -> Position {
  page = opening.page % site.size
  Position { page, row: (opening.target else 0) % site[page].size }
}

// Each element's position, in the sheet's order.
fn positions_in(site: [ModelPage]) -> List<Position> {
  var positions = List<Position>()
  for page, rows in site {
    for row in 0..rows.size { positions.push(Position { page, row }) }
  }

  positions
}

fn sheet_of(site: [ModelPage]) -> Text {
  var sheet = "page;id;role;level;target;opens\n"
  for page, rows in site {
    for row, (part, opens) in rows {
      sheet.add("{if row == 0 { "p{page}" } else { "" }};e{row};{part.role_and_level}")
      if opens is some(opening) {
        to = opened_by(site, opening)
        sheet.add(";{if opening.target is none { "" } else { "e{to.row}" }};p{to.page}")
      }

      sheet.add("\n")
    }
  }

  sheet
}

// Every log here begins in silence, on the site's first element.
fn audit_from_start(sheet: Str, later_rows: Str = "") -> Audit {
  audit_of(sheet, full_log("0;;;e0\n{later_rows}"))
}

type RouteKey = Press where it is not :tab_again | :next_pane | :space | :click | :no_key
type PageKey = RouteKey where it != :enter

const route_keys = Press.all.filter_map(press => RouteKey.of(press))

fn key_of(hop: Hop) -> RouteKey {
  route_keys.first_where(key => Key.named(key.label) == :move(hop.move))
    else panic("the listener has no such key")
}

table stops_at(key: Press, part: Part) -> Bool {
  :down or :up                | _                   => true
  :tab or :back_tab           | :link or :field     => true
  :heading or :back_heading   | :title or :subtitle => true
  :one or :back_one           | :title              => true
  :two or :back_two           | :subtitle           => true
  :landmark or :back_landmark | :landmark           => true
  _                           | _                   => false
}

data Listener { on: Position, is_typing: Bool }

fn starting_on(site: [ModelPage], on: Position) -> Listener {
  Listener { on, is_typing: site[on.page][on.row].0 == :field }
}

fn after_key(site: [ModelPage], from: Listener, key: RouteKey) -> Listener {
  rows = site[from.on.page]
  if key == :escape { return Listener { ..from, is_typing: false } }
  if key == :enter {
    opening = rows[from.on.row].1 else return from
    return starting_on(site, opened_by(site, opening))
  }

  is_tab = key is :tab | :back_tab
  if from.is_typing and not is_tab { return from }
  if key == :home {
    return Listener { on: Position { ..from.on, row: 0 }, is_typing: false }
  }

  stride = if key == :up or key.label.starts_with("Shift") { -1 } else { 1 }
  var row = from.on.row + stride
  while 0 <= row < rows.size {
    part = rows[row].0
    if stops_at(key, part) {
      return Listener { on: Position { ..from.on, row }, is_typing: is_tab and part == :field }
    }

    row += stride
  }

  from
}

// The fewest keys to each position that can be reached.
fn fewest_keys(site: [ModelPage], start: Listener) -> Map<Position, Int> {
  var fewest = Map<Position, Int>(), seen = Set.of([start]), keys = 0
  loop {
    known = copy seen
    for listener in known {
      _ = fewest.get_or_insert(listener.on, keys)
      for key in route_keys { seen.add(after_key(site, listener, key)) }
    }

    if seen.size == known.size { return fewest }
    keys += 1
  }
}

test "a page that behaves is never blamed, and its shortest way is a plain search's" (
  parts: Parts,
  keys: List<PageKey>,
) {
  site = one_page(parts)
  start = starting_on(site, Position { page: 0, row: 0 })
  var rows = "", listener = start
  for at, key in keys {
    listener = after_key(site, listener, key)
    rows.add("{at};{key.label};;e{listener.on.row};element {listener.on.row}\n")
  }

  audit = audit_from_start(parts_sheet(parts), later_rows: rows)
  expect audit.findings.all(finding => finding.mark() == :repeat)

  route = short_cut(audit, Stretch { from: 0, to: keys.size }) else panic("the arrows lead there")
  expect route.hops.size == fewest_keys(site, start).get(listener.on)
  expect route.hops.size <= total_cost(audit).keys
}

fn expect_shortest_routes(site: [ModelPage], sheet: Str) {
  (audit, positions) = (audit_from_start(sheet), positions_in(site))
  for from, position in positions {
    start = starting_on(site, position)
    fewest = fewest_keys(site, start)
    for to, goal in positions {
      answer = route_between(audit, from, to)
      expect answer?.hops.size == fewest.get(goal)
      expect answer is not none or goal.page != position.page
      route = answer else continue
      var listener = start
      for hop in route.hops { listener = after_key(site, listener, key_of(hop)) }
      expect listener.on == goal
    }
  }
}

test "a listener who presses a route's keys arrives, and couldn't have with fewer" (parts: Parts) {
  expect_shortest_routes(one_page(parts), parts_sheet(parts))
}

test "across pages too, a route's keys arrive, and a plain search finds no fewer" (
  site: SmallSite,
) {
  expect_shortest_routes(site, sheet_of(site))
}

// A key of the log, and when its move and its speech come. No key stands for Enter, which is then
// drawn often enough to reach the other pages.
type Pace = on_time | late_speech | late_move | silent
data Stroke { key: PageKey?, pace: Pace }

// The first stroke to speak after each key's arrival somewhere, and after any that travels.
data FirstHearings {
  by_key: Map<(RouteKey, Position), Int> = Map(),
  by_travel: Map<Position, Int> = Map(),
}

// No two strokes take the same time, and some are quicker than a name and a role.
fn stroke_ms(number: Int) -> Int { 100 + number * 370 % 1009 }

// The log's rows for the strokes, and what a listener would have learned from them.
fn play(site: [ModelPage], strokes: [Stroke]) -> (Text, FirstHearings) {
  var rows = "", hearings = FirstHearings {}
  var listener = starting_on(site, Position { page: 0, row: 0 })
  for number, stroke in strokes {
    key: RouteKey = stroke.key else :enter
    from = listener.on
    listener = after_key(site, listener, key)
    reached = "p{listener.on.page};e{listener.on.row}"
    speech = "stroke {number};{(F64(stroke_ms(number)) / 1000.0).to_fixed(3)}"

    // On a field, a letter or an arrow that stays put is read as typing, whatever comes after it.
    may_type = site[from.page][from.row].0 == :field and key is not :tab | :back_tab | :enter
    rows.add(match stroke.pace {
      :silent => "0;{key.label};{reached}\n"
      :late_move if not may_type => "0;{key.label};;;busy;9\n0;;{reached};{speech}\n"
      :on_time => "0;{key.label};{reached};{speech}\n0;;;;aside;9\n"
      else => "0;{key.label};{reached}\n0;;;;{speech}\n"
    })

    if stroke.pace == :silent or listener.on == from { continue }
    _ = hearings.by_key.get_or_insert((key, listener.on), number)
    if key is not :enter | :home { _ = hearings.by_travel.get_or_insert(listener.on, number) }
  }

  (rows, hearings)
}

// The stroke whose words a key has, on bringing the listener here.
fn FirstHearings.stroke_for(self, key: RouteKey, to: Position) -> Int? {
  if @by_key.get((key, to)) is some(number) { return number }
  @by_travel.get(to)
}

// Here Escape only leaves a field, and every name and role make two words.
fn FirstHearings.ms(self, key: RouteKey, to: Position) -> Int {
  if key == :escape { return 0 }
  stroke_ms(@stroke_for(key, to) else return 666)
}

// The least time in which exactly that many keys reach the goal.
fn least_ms(
  site: [ModelPage],
  hearings: FirstHearings,
  start: Listener,
  goal: Position,
  keys: Int,
) -> Int? {
  var times = Map.of([start], listener => (listener, 0))
  for _ in 0..keys {
    for listener, so_far in replace(edit times, Map()) {
      for key in route_keys {
        to = after_key(site, listener, key)
        ms = so_far + hearings.ms(key, to.on)
        times[to] = min(ms, times.get(to) else ms)
      }
    }
  }

  times.keys().filter(to => to.on == goal).filter_map(to => times.get(to)).min()
}

test "a route's keys sound as they first did in the log, and no route as short is quicker" (
  site: SmallSite,
  strokes: List<Stroke>,
) {
  (rows, hearings) = play(site, strokes)
  (audit, positions) = (audit_from_start(sheet_of(site), later_rows: rows), positions_in(site))
  for from, position in positions {
    start = starting_on(site, position)
    for to, goal in positions {
      route = route_between(audit, from, to) else continue
      expect route.speech_ms == least_ms(site, hearings, start, goal, route.hops.size)
      var listener = start
      for hop in route.hops {
        key = key_of(hop)
        listener = after_key(site, listener, key)
        expect hop_ms(audit, hop) == hearings.ms(key, listener.on)
        if key != :escape and hearings.stroke_for(key, listener.on) is some(number) {
          expect hop_speech(audit, hop, element => element.role) == "stroke {number}"
        }
      }
    }
  }
}

import ./costs { cost_of }
import ./findings { Stretch }
import ./fixtures { address_sheet, audit_of, full_log, walk, walk_form }
import ./keys { Key }
import ./short_cuts { route_between, short_cut }

test "a route's time comes from the log where it can, and from the words where it can't" {
  audit = Audit(walk(":about Tab:pears"))
  expect route_between(audit, 1, 8)?.speech_ms == 666 + 500
}

fn address_audit(rows: Str) -> Audit { audit_of(address_sheet, full_log(rows)) }

// Each key of the shortest way between two steps, with its words and its time.
fn script(audit: Audit, from: Size, to: Size) -> List<Text> {
  route = short_cut(audit, Stretch { from, to }) else return []
  route.hops.map(hop => {
    words = hop_speech(audit, hop, element => element.role)
    "{Key.move(hop.move).label()}: {words} {hop_ms(audit, hop)}"
  })
}

test "a key's speech may come late, and so may its move" {
  late_speech = address_audit("""
    0;;;logo;logo;1
    2;Tab;;play
    3;;;;Play the film;20
    """)
  expect script(late_speech, 0, 2) == ["Tab: Play the film 20000"]

  late_move = address_audit("""
    0;;;contact;contact;1
    2;Enter
    3;;Contact;logo;Contact us;6
    """)
  expect script(late_move, 0, 2) == ["Enter: Contact us 6000"]
}

test "each key has its own words, in full even if they were cut off" {
  audit = address_audit("""
    0;;;open;open;1
    2;Enter;;street;Address, dialog;20
    3;Tab;;county;county;1
    5;Shift+Tab;;street;Street;2
    """)
  expect script(audit, 0, 1) == ["Enter: Address, dialog 20000"]
  expect cost_of(audit, Stretch { from: 0, to: 1 }).heard_ms == 1000
  expect script(audit, 2, 3) == ["Shift+Tab: Street 2000"]
}

test "speech after the next key, or where the site moved the listener, isn't a key's" {
  playing = address_audit("""
    0;;;logo
    1;Tab;;play
    2;Space;;;Playing;9
    """)
  expect script(playing, 0, 1) == ["Tab: Play, button 666"]

  expired = address_audit("""
    0;;;contact
    1;Tab;;{each("open", "")}
    600;;Contact;logo;Expired;9
    """)
  expect script(expired, 0, 2) == ["Enter: Town hall, link 1000"]
}

test "leaving a field takes no listening time, and closing its dialog does" {
  audit = Audit(walk_form(":cnp Tab:open Enter:street"))
  route = route_between(audit, 15, 10) else panic("Escape leads there")
  expect route.hops.map(hop => hop_speech(audit, hop, element => element.role)) == ["", "open"]
    and route.speech_ms == 500
}

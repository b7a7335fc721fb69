import ../sheets/site_sheet { read_site }
import ./fixtures { session_of, town_sheet, walk, walk_form }
import ./keys { Key }
import ./session { Step }

test "a short cut joins the elements at a stretch's two ends" {
  audit = Audit(walk(":home Tab:news Tab:about Down:main Down:title Down:intro Down:basket"))
  expect short_cut(audit, Stretch { from: 1, to: 6 })?.hops
    == [Hop { from: Spot { place: 2 }, move: :next(:level(2)), to: Spot { place: 7 } }]
}

fn keys_on_form(from: Str, to: Str) -> Text {
  audit = Audit(walk_form(":{from} Click:{to}"))
  route = short_cut(audit, Stretch { from: 0, to: 1 }) else return "no route"
  route.hops.map(hop => Key.move(hop.move).label()).join(" ")
}

test "a route leaves a field before any key that the field would take" {
  expect keys_on_form("find", "title") == "Esc H"
  expect keys_on_form("name", "hint") == "Esc ↓"
  expect keys_on_form("street", "open") == "Esc Esc"
  expect keys_on_form("save", "open") == "Esc"
}

test "a route passes a field by an arrow, tabs out of one, and ends on reaching one" {
  expect keys_on_form("title", "hint") == "↓ ↓"
  expect keys_on_form("name", "cnp") == "Tab"
  expect keys_on_form("name", "name") == ""
}

test "Ctrl+Home is a move outside dialogs and fields, and nothing wraps" {
  expect keys_on_form("legal", "yes") == "Ctrl+Home"
  expect keys_on_form("save", "yes") == "Esc Ctrl+Home"
  expect keys_on_form("cnp", "yes") == "Esc Ctrl+Home"
  expect keys_on_form("yes", "legal") == "2 Tab Tab"
}

// The keys between two elements, each written like "Front/logo".
fn keys_in_town(from: Str, to: Str) -> Text {
  site = read_site(town_sheet) catch _ { panic("the town is well formed") }
  names = site.map(element => "{element.page}/{element.id}")
  (some(start), some(end)) = (names.find(from), names.find(to)) else panic("the town has both")
  audit = Audit(session_of(site, [Step { at_ms: 0, key: none, place: 0 }]))
  route = route_between(audit, start, end) else return "no route"
  route.hops.map(hop => Key.move(hop.move).label()).join(" ")
}

test "a route crosses pages by Enter, which can land inside a field" {
  keys = keys_in_town("Front/logo", "Form/send").words().list()
  expect keys.size == 7 and keys.count(key => key == "Enter") == 2
  expect keys_in_town("Front/logo", "Form/hint").words().list().size == 8
  expect keys_in_town("Front/legal", "Taxes/logo") == "Shift+Tab Enter"
  expect keys_in_town("Done/title", "Front/logo") == "Tab Enter"
}

test "every other move stays on its page, and so does Ctrl+Home" {
  expect keys_in_town("Taxes/legal", "Taxes/logo") == "Ctrl+Home"
  expect keys_in_town("Form/send", "Front/logo") == "Ctrl+Home Enter"
  expect keys_in_town("Form/send", "Done/title") == "no route"
}

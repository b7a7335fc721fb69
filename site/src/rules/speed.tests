// Pages so long that work which grew with the square of their length would run out of time.
import ./draws { Part, parts_sheet }
import ./fixtures { audit_of, short_log }
import ./short_cuts { route_between }

test "a page as long as a tax code is measured without a wait" {
  parts = [Part.title] + List.filled(60_000, Part.text) + [Part.link]
  audit = audit_of(parts_sheet(parts), short_log(":e0", is_silent: true))
  expect route_between(audit, 0, 60_000)?.hops.size == 2
}

test "a long page is measured without a wait, whatever it's made of" {
  role = each("link", "heading", "navigation", "dialog")
  var site = "id;role;level\n"
  for place in 0..60_000 { site.add("e{place};{role};2\n") }
  audit = audit_of(site, short_log(":e0", is_silent: true))
  expect route_between(audit, 1, 0)?.hops.size == if role == "dialog" { none } else { some(1) }
}

test "a long page that begins with dialogs is measured without a wait" {
  var site = "id;role\n"
  for place in 0..60_000 {
    site.add("e{place};{if place < 30_000 { "dialog" } else { "link" }}\n")
  }

  audit = audit_of(site, short_log(":e0", is_silent: true))
  expect route_between(audit, 59_999, 30_000)?.hops.size == 1
}

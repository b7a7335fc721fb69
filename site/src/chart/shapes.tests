import ../rules/fixtures { audit_of }
import ../rules/short_cuts { route_between }

// Four seconds of listening. The first "one" is cut off after a second, and is then heard for two.
fn small_audit() -> Audit {
  site = "id,role,inside\nmenu,navigation\na,link,menu\nfind,search,menu\nb,link"
  log = "time,key,element,speech,duration\n0,,a,one,2\n1,Tab,b,two,1\n9,Shift+Tab,a,one,2"
  audit_of(site, log)
}

test "the journey and the bars are drawn from what was heard" {
  audit = small_audit()
  (layout, whole) = (Layout(audit, :listening), Viewport.whole(4000))
  expect journey(audit, layout, whole, [0, 1, 2]) == "M0.00 37.50H25.00V87.50H50.00V37.50H100.00"
  expect bars(layout, whole, audit.heard_ms)
    == "M0.15 0V100H25.00V0ZM25.15 0V100H50.00V0ZM50.15 0V100H100.00V0Z"
  expect bars(layout, whole, audit.repeated_ms) == "M50.15 0V100H75.00V0Z"
}

test "a short cut starts at its cursor, and lasts as long as its announcements" {
  route = route_between(small_audit(), 1, 3) else panic("Tab goes there")
  expect short_cut(small_audit(), Viewport.whole(4000), route, 2000) == "M50.00 37.50V87.50H75.00"
}

test "a landmark inside another shares its band" {
  expect bands(small_audit().session.atlas.site)
    == [Band { name: "menu", top: 0.0, height: 75.0 }, Band { name: "", top: 75.0, height: 25.0 }]
}

test "each page has the same height, and the journey breaks where it changes page" {
  site = "page,id,role\nA,a,link\nB,a,link\n,b,link"
  log = "time,key,page,element,speech,duration\n0,,B,b,one,1\n1,,,a,two,1\n2,Enter,A,a,three,2"
  audit = audit_of(site, log)
  (layout, whole) = (Layout(audit, :listening), Viewport.whole(4000))
  expect journey(audit, layout, whole, [0, 1, 2])
    == "M0.00 87.50H25.00V62.50H50.00M50.00 25.00H100.00"
  expect leap(audit, layout, whole, 2) == "M50.00 62.50V25.00"
  expect points(audit, layout, whole, [2]) == "M50.00 25.00h0"
  expect page_bands(audit.pages)
    == [Band { name: "A", top: 0.0, height: 50.0 }, Band { name: "B", top: 50.0, height: 50.0 }]
}

import test_tabs { css, open_tab }

with test_tabs

test "each finding is listed with its cost and its evidence" {
  tab = open_tab("/")
  expect tab.texts(css(".finding .name"))[..2] == ["Trap", "Thrown to the top"]
  expect tab.texts(css(".finding.mark-sudden_return .cost"))
    == ["25 keys · 37.5 s", "21 keys · 34.4 s"]
  expect tab.texts(css(".finding.mark-sudden_return .evidence"))[1]
    == "The listener lost their place at “Tipul taxei”, at step 24. They were that far down again at step 45."
  expect tab.texts(css(".finding.mark-repeat .evidence"))[0]
    == "22 announcements in a row, first heard from step 1."
  expect tab.texts(css(".finding.mark-focus_loop .evidence")) == [
    "The focus came back round to “Anul anterior”. The log shows no failed attempt to leave, so it isn't called a trap. The listener left with ↓.",
  ]
  expect tab.texts(css(".finding.mark-trap .evidence")) == [
    "The focus came back round to “Descarcă termenii”. 4 attempts to leave failed: Esc at step 65, Esc at step 69, F6 at step 74, and Esc at step 78. The way out was a mouse click.",
  ]
}

test "choosing a finding frames it, and puts the cursors round it" {
  tab = open_tab("/")
  tab.click(css(".finding.mark-trap"))
  expect tab.texts(css(".finding.mark-trap .cost, .taken .cost"))
    == ["18 keys · 28.0 s", "18 keys · 28.0 s"]
  expect tab.attribute(css(".ribbon.mark-trap"), "style") == "left: 10%; width: 80%;"
  expect tab.texts(css(".failed-exit")) == ["Esc", "Esc", "F6", "Esc"]
  expect tab.attribute(css(".line.mark-sudden_return"), "d") == "M90.00 99.02V0.98"
}

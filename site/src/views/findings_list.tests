import test_tabs { BrowserTab, css, open_tab }
import ../rules/fixtures {
  address_sheet, form_sheet, four_links_sheet, held, short_log, paying_a_tax,
}
import ./helpers { load, open_town, restore }

with test_tabs

test "each finding is listed with its cost and its evidence" {
  tab = open_tab("/")
  expect tab.texts(css(".finding .name"))[..2] == ["Trap", "Thrown to the top"]
  expect tab.texts(css(".finding.mark-sudden_return .cost"))
    == ["25 keys · 37.5 s", "21 keys · 34.4 s"]
  expect tab.texts(css(".finding.mark-sudden_return .evidence"))[1]
    == "The listener lost their place at “Tipul taxei”, at step 24. They were that far down again at step 45."
  expect tab.texts(css(".finding.mark-repeat .evidence"))[0]
    == "22 announcements in a row, beginning “Plata online, Primăria Dealul Ecoului, document. Antet, reper”, first heard from step 1."
  expect tab.texts(css(".finding.mark-focus_loop .evidence")) == [
    "The focus came back round to “Anul anterior”. The log shows no failed attempt to leave, so it isn't called a trap. The listener left with ↓.",
  ]
  expect tab.texts(css(".finding.mark-trap .evidence")) == [
    "The focus came back round to “Descarcă termenii”. 4 attempts to leave failed: Esc at step 65, Esc at step 69, F6 at step 74, and Esc at step 78. The way out was a mouse click.",
  ]
}

test "choosing a finding frames it, and puts the cursors round it" {
  tab = open_tab("/")
  tab.click(css(".finding.mark-trap"))
  expect tab.texts(css(".finding.mark-trap .cost, .taken .cost"))
    == ["18 keys · 28.0 s", "18 keys · 28.0 s"]
  expect tab.attribute(css(".ribbon.mark-trap"), "style") == "left: 10%; width: 80%;"
  expect tab.texts(css(".failed-exit")) == ["Esc", "Esc", "F6", "Esc"]
  expect tab.attribute(css(".line.mark-sudden_return"), "d") == "M90.00 99.02V0.98"
}

// The log is silent, so that no repeated block is listed among the findings.
fn open_four_links(line: Str) -> BrowserTab {
  tab = open_tab("/")
  load(tab, four_links_sheet, short_log(line, is_silent: true))
  tab
}

// What the summary and the list say about loops.
fn loop_words(tab: BrowserTab) -> List<Text> {
  tab.texts(css(".figures .mark-focus_loop dd, .finding .name, .finding .evidence"))
}

test "one failed attempt is never shown as a trap" {
  tab = open_four_links(":b Tab:c Tab:b Esc:b")
  expect loop_words(tab) == [
    "1",
    "no traps",
    "Loop",
    "The focus came back round to “b”. The log shows only one failed attempt to leave, so it isn't called a trap. The log ends inside it.",
  ]
  expect tab.count(css(".mark-trap")) == 0
}

test "a lap of the whole page is never shown as a trap" {
  tab = open_four_links(":a Tab:d Tab:b Tab:c Tab:a Esc:a Esc:a")
  expect loop_words(tab) == [
    "1",
    "no traps",
    "Loop",
    "The focus came round the page.",
    "Thrown to the top",  // By the element order, the Tab from c should have led to d.
    "The listener lost their place at “c”, at step 5. They never got that far again.",
  ]
  expect tab.count(css(".mark-trap, .failed-exit")) == 0
}

test "a ring of the first and last controls is only said to have come round the page" {
  tab = open_tab("/")
  restore(tab, form_sheet, short_log(":yes Tab:legal Tab:yes Esc:yes Esc:yes Click:name"))
  expect loop_words(tab) == ["1", "no traps", "Loop", "The focus came round the page."]
  tab.click("Română")
  expect loop_words(tab) == ["1", "nicio capcană", "Buclă", "Focusul a făcut înconjurul paginii."]
}

test "a trap names six of its attempts, and counts the rest" {
  tab = open_four_links(":b Tab:c Tab:b F6:b {"Esc:b ".repeat(7)} Up:a")
  expect loop_words(tab) == [
    "1",
    "1 is a trap",
    "Trap",
    "The focus came back round to “b”. 8 attempts to leave failed: F6 at step 4, Esc at step 5, Esc at step 6, Esc at step 7, Esc at step 8, Esc at step 9, and 2 more. The listener left with ↑.",
  ]
}

fn loop_evidence(tab: BrowserTab) -> List<Text> {
  tab.texts(css(".finding:is(.mark-trap, .mark-focus_loop) .evidence"))
}

fn evidence_of(tab: BrowserTab, line: Str) -> List<Text> {
  restore(tab, address_sheet, short_log(line))
  loop_evidence(tab)
}

const two_escapes = "The focus came back round to “Play”. 2 attempts to leave failed: Esc at step 4 and Esc at step 5."

const no_attempt = "The focus came back round to “Play”. The log shows no failed attempt to leave, so it isn't called a trap."

test "a trap that's left by Tab straight after a click gives the click as its way out" {
  tab = open_tab("/")
  for line in ["{held} Click:mute Tab:contact", "{held} Tab:mute Click:mute :mute Tab:contact"] {
    expect evidence_of(tab, line) == ["{two_escapes} The way out was a mouse click."]
  }
}

test "with another key between, or in a loop that's no trap, the way out is still Tab" {
  tab = open_tab("/")
  expect evidence_of(tab, "{held} Click:play Tab:mute Tab:contact")
    == ["{two_escapes} The listener left with Tab."]
  expect evidence_of(tab, ":play Tab:mute Tab:play Click:mute Tab:contact")
    == ["{no_attempt} The listener left with Tab."]
}

const moved_out = "The site moved the listener out."

test "a trap says so if the site moved the listener out" {
  set_time_limit(120s)  // It opens the page again for each log, and in Romanian.
  tab = open_tab("/")
  for out in ["Tab:play :logo", "Tab:mute :Contact/logo", "Tab:play :Contact/logo"] {
    expect evidence_of(tab, "{held} Tab:mute {out}") == ["{two_escapes} {moved_out}"]
  }

  tab.click("Română")
  expect loop_evidence(tab)[0].ends_with("Site-ul l-a scos de acolo pe ascultător.")
}

test "so does a loop, or a trap with a click before that Tab, but a late Tab is still a Tab" {
  set_time_limit(120s)  // It opens the page again for each log.
  tab = open_tab("/")
  expect evidence_of(tab, ":play Tab:mute Tab:play Tab:mute :legal") == ["{no_attempt} {moved_out}"]
  expect evidence_of(tab, "{held} Click:mute Tab:play :legal") == ["{two_escapes} {moved_out}"]
  expect evidence_of(tab, "{held} Tab:mute Tab:mute :contact")
    == ["{no_attempt} The listener left with Tab."]
}

test "Shift+Tab gets out as Tab does" {
  set_time_limit(120s)  // It opens the page again for each log.
  tab = open_tab("/")
  expect evidence_of(tab, "{held} Shift+Tab:logo")
    == ["{no_attempt} The listener left with Shift+Tab."]
  expect evidence_of(tab, "{held} Click:play Shift+Tab:logo")
    == ["{two_escapes} The way out was a mouse click."]
  expect evidence_of(tab, "{held} Shift+Tab:play :Contact/logo") == ["{two_escapes} {moved_out}"]
}

test "an ignored row doesn't come between a click and a Tab, and an ignored click frees nothing" {
  tab = open_tab("/")
  expect evidence_of(tab, "{held} Click:mute !chat Tab:contact")
    == ["{two_escapes} The way out was a mouse click."]
  expect evidence_of(tab, "{held} Click!notes Tab:mute Tab:contact")
    == ["{no_attempt} The listener left with Tab."]
}

test "a return that's never made good says so" {
  tab = open_four_links(":c :a Tab:b")
  expect tab.texts(css(".figures .mark-sudden_return .value, .finding .evidence"))
    == ["1", "The listener lost their place at “c”, at step 2. They never got that far again."]
}

test "a return says so if the listener left the page first, and costs only its own step" {
  tab = open_town(":Taxes/logo Tab:news Tab:tax :logo Click:Form/send Click:Taxes/legal")
  expect tab.texts(css(".finding .cost, .finding .evidence")) == [
    "0 keys · 0.5 s",
    "The listener lost their place at “Taxes”, at step 4. They left the page before getting that far down again.",
  ]
}

test "an Enter that opens a page a moment later is how the listener left" {
  tab = open_town(":Taxes/tax Tab:pay Tab:tax Tab:pay Enter:pay Enter:pay :Form/cnp")
  expect tab.texts(css(".finding.mark-focus_loop .evidence")) == [
    "The focus came back round to “Taxes”. The log shows only one failed attempt to leave, so it isn't called a trap. The listener left with Enter.",
  ]
}

test "a finding names the page that it's on, and not the one that it was reached from" {
  tab = open_town(paying_a_tax)
  expect tab.texts(css(".finding .name > span, .finding .page-name")) == ["Repeated block", "Taxes"]
  expect tab.texts(css(".finding .evidence"))
    == ["3 announcements in a row, beginning “logo”, first heard from step 1."]
  tab.click(css(".finding"))
  expect (tab.value("Cursor A"), tab.value("Cursor B")) == ("3", "6")
}

test "a block that runs on across pages names each of them" {
  tab = open_town(":Front/logo Tab:tax Enter:Taxes/pay Click:Front/logo Tab:tax Enter:Taxes/pay")
  expect tab.texts(css(".finding .page-name")) == ["Front", "Taxes"]
}

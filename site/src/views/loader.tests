import json
import test_tabs { BrowserTab, css, open_tab, role }
import ../rules/fixtures {
  address_sheet, distracted_log, full_log, short_log, town_sheet, two_page_sheet,
}
import ../sheets/source { Source }
import ./helpers { load, restore, results }

with test_tabs

const small_site = "id\trole\tname\na\tlink\tAcasă\nb\tbutton\tTrimite"
const small_log = "time;key;element;speech;duration\n0;;a;Acasă, link;4\n1,5;Tab;b;unu doi trei"

test "pasted sheets are measured, and are still there after a reload or a look at a sample" {
  tab = open_tab("/")
  load(tab, small_site, small_log)
  expect tab.texts(css("h1 b")) == ["2.5 s", "1 key"]
  expect tab.has_text(css("hgroup"), "1 announcement has no duration")
  expect tab.is_visible("This session has no repeated blocks, loops or sudden returns.")
  tab.reload()
  expect tab.texts(css("h1 b")) == ["2.5 s", "1 key"]
  tab.click("Before repairs")
  tab.click("Yours")
  expect tab.texts(css("h1 b")) == ["2.5 s", "1 key"]
}

test "dropped files find their own fields, and one that's neither sheet is named" {
  tab = open_tab("/")
  tab.add_file("1.csv", "text/csv", small_log.bytes)
  tab.add_file("2.csv", "text/csv", small_site.bytes)
  tab.add_file("3.xlsx", "application/zip", [0x50, 0xff, 0xfe])
  tab.click("Load a session")
  tab.drop_files(css(".drop-zone"), ["1.csv", "3.xlsx", "2.csv"])
  expect (tab.value("Element order"), tab.value("Session log")) == (small_site, small_log)
  expect tab.has_text(css(".alert"), "“3.xlsx” wasn't used.")
}

test "a mistake is pointed out, and neither the open session nor the draft is lost" {
  tab = open_tab("/")
  load(tab, small_site, small_log + "\n3;Tab;c;")
  expect tab.texts(css(".alert")) == ["Line 4: The element order has no element with the id “c”."]
  expect tab.is_focused("Session log")
  tab.press("escape")
  expect tab.texts(css("h1 b")) == ["3 min 2 s", "106 keys"] and not tab.is_visible("Yours")
  tab.click("Load a session")
  tab.type("Element order", tab.value("Element order") + "\nc\tlink")
  expect tab.count(css(".alert")) == 0
  tab.click("Measure it")
  expect tab.texts(css("h1 b")) == ["2.5 s", "2 keys"]
}

test "a session of one silent step can be shown" {
  tab = open_tab("/")
  load(tab, "id,role\na,text", "time,key,element,speech\n0,,a,")
  expect tab.texts(css("h1 b")) == ["0.0 s", "0 keys"]
  expect tab.texts(css(".way .cost")) == ["0 keys · 0.0 s", "0 keys · about 0.0 s"]
}

test "a forgotten session leaves nothing behind" {
  tab = open_tab("/")
  load(tab, small_site, small_log)
  tab.click("Load a session")
  tab.click("Forget my session")
  tab.click("Remove")
  expect tab.texts(css("h1 b")) == ["3 min 2 s", "106 keys"]
  tab.reload()
  expect not tab.is_visible("Yours")
  tab.click("Load a session")
  expect tab.value("Session log") == ""
}

test "sheets that are still being mended outlast a change of language" {
  tab = open_tab("/")
  load(tab, small_site, small_log + "\n3;Tab;c;")
  tab.press("escape")
  tab.click("Română")
  tab.click("Încarcă o sesiune")
  expect tab.value("Ordinea elementelor") == small_site
}

type Field = title | site | log

test "whatever is put in the form is there after a reload, until it's forgotten" {
  set_time_limit(120s)  // It types into the form, and opens the page three times.
  (field, has_session) = (each(Field.title, :site, :log), each(false, true))
  label = match field {
    :title => "Name of the task"
    :site => "Element order"
    :log => "Session log"
  }

  tab = open_tab("/")
  if has_session { load(tab, small_site, small_log) }
  tab.click(role(:button, "Load a session"))
  tab.type(label, "half done")
  form = form_of(tab)
  tab.reload()
  tab.click(role(:button, "Load a session"))
  expect form_of(tab) == form and form.has("half done")

  if not has_session { return }
  tab.click("Forget my session")
  tab.click("Remove")
  tab.reload()
  tab.click(role(:button, "Load a session"))
  expect form_of(tab) == ["", "", ""]
}

fn form_of(tab: BrowserTab) -> List<Text> {
  ["Name of the task", "Element order", "Session log"].map(label => tab.value(label))
}

test "the form follows another tab's session, unless it has changes of its own" {
  set_time_limit(120s)  // It types three sessions, in two tabs.
  (one, other) = (open_tab("/"), open_tab("/"))
  load(one, small_site, small_log)
  load(other, small_site, small_log + "\n3;Tab;a;")
  one.click(role(:button, "Load a session"))
  expect form_of(one) == ["", small_site, small_log + "\n3;Tab;a;"]
  one.type("Name of the task", "mine")
  load(other, small_site, small_log)
  expect form_of(one) == ["mine", small_site, small_log + "\n3;Tab;a;"]
}

test "sheets can be loaded and measured when nothing can be saved" {
  tab = open_tab("/")
  tab.set_storage_full(true)
  load(tab, small_site, small_log)
  expect tab.texts(css("h1 b")) == ["2.5 s", "1 key"]
  tab.click(role(:button, "Load a session"))
  expect form_of(tab) == ["", small_site, small_log]
}

const home_site = "id;role\nhome;link"

fn log_ending_in(columns: Str) -> Text {
  "time;key;element;speech;duration;{columns}\n0;;home;Home link;5;1"
}

test "a misspelled column is named with the results, after a reload and in print, but not a sample's" {
  tab = open_tab("/")
  load(tab, home_site, log_ending_in("stoped"))
  noticed: List<Text> = [
    "5.0 s",
    "0 keys",
    "The session log has a column that wasn't used: “stoped”.",
  ]
  expect results(tab) == noticed
  tab.reload()
  expect results(tab) == noticed
  tab.click("Before repairs")
  expect results(tab) == ["3 min 2 s", "106 keys"]
  tab.click("Yours")
  tab.set_printing(true)
  expect results(tab) == noticed
}

test "every optional column is named when it's misspelled, in either sheet" {
  tab = open_tab("/")
  load(
    tab,
    "id;role;Nume;levle;insde;targte;focus\nhome;link",
    "time;key;element;speech;durată;stop\n0;;home;Home link;5;1",
  )
  expect results(tab) == [
    "0.7 s",
    "0 keys",
    "The element order has columns that weren't used: “Nume”, “levle”, “insde”, “targte”, and “focus”.",
    "The session log has columns that weren't used: “durată” and “stop”.",
  ]
}

test "known columns, and ones with no name, get no notice" {
  tab = open_tab("/")
  load(tab, home_site, log_ending_in(each("stopped", "stopped;;")))
  expect results(tab) == ["1.0 s", "0 keys"]
}

test "a repeated column is refused, and named" {
  tab = open_tab("/")
  load(tab, home_site, log_ending_in("duration"))
  expect tab.texts(css(".alert")) == ["Line 1: More than one column is named “duration”."]
}

test "a session that was saved with a repeated column is kept, and can be mended" {
  tab = open_tab("/")
  saved = Source { site: home_site, log: log_ending_in("duration") }
  tab.store(:local, "session", json.encode(saved))
  tab.reload()
  tab.click("Yours")
  expect tab.texts(css(".alert")) == ["Line 1: More than one column is named “duration”."]
  expect form_of(tab) == ["", saved.site, saved.log]
  tab.type("Session log", log_ending_in("stopped"))
  tab.click("Measure it")
  expect results(tab) == ["1.0 s", "0 keys"]
}

test "filling in the sample leaves the focus in the form" {
  tab = open_tab("/")
  tab.click("Load a session")
  tab.press_in("Fill in with the sample", "enter")
  expect tab.is_focused("Element order") and tab.value("Element order").starts_with("id;role")
}

test "the sample, once it's filled in and measured, is a session of one's own" {
  tab = open_tab("/")
  for button in ["Load a session", "Fill in with the sample", "Measure it"] { tab.click(button) }
  tab.reload()
  expect tab.attribute("Yours", "aria-pressed") == "true"
  expect results(tab) == ["3 min 2 s", "106 keys"]
}

test "a time may be as late as 10,000,000,000, and a duration as long as a day" {
  tab = open_tab("/")
  restore(tab, address_sheet, full_log("10000000000;;;logo;logo;86400"))
  expect results(tab) == ["1440 min 0 s", "0 keys"]
}

test "one that's any later or longer is refused" {
  (row, cell) =
    each(("10000000001;;;logo;logo;86400", "10000000001"), ("0;;;logo;logo;86400,5", "86400,5"))
  tab = open_tab("/")
  restore(tab, address_sheet, full_log(row))
  tab.click("Yours")
  expect tab.texts(css(".alert"))
    == ["Line 2: “{cell}” isn't a usable number of seconds, such as 12.5."]
}

// The text is written out, so that it stays as earlier versions saved it.
test "a session and a draft that were saved earlier still open" {
  tab = open_tab("/")
  saved = `{"title":"Tax","page":"id,role\na,link","log":"time,key,element,speech\n0,,a,a b c"}`
  tab.store(:local, "session", saved)
  tab.store(:session, "unmeasured", `{"source":{"title":"Next","page":"id","log":"time"}}`)
  tab.reload()
  expect tab.is_visible("Tax") and results(tab) == ["1.0 s", "0 keys"]
  tab.click("Load a session")
  expect form_of(tab) == ["Next", "id", "time"]
}

test "a mistake about a page is pointed out with its line, in either sheet" {
  set_time_limit(120s)  // It types the town's long sheet twice.
  tab = open_tab("/")
  load(tab, town_sheet.replace("cnp;Form", "tax;Form"), short_log(":Front/tax Enter:Taxes/"))
  expect tab.texts(css(".alert")) == ["Line 11: The page “Form” has no element with the id “tax”."]
  tab.type("Element order", town_sheet)
  tab.click("Measure it")
  expect tab.texts(css(".alert"))
    == ["Line 3: This row moves to the page “Taxes”, so it has to name its element."]
}

test "the form explains ignored rows, and points out a mistake in one with its line" {
  set_time_limit(120s)  // It types three logs.
  tab = open_tab("/")
  load(tab, two_page_sheet, distracted_log.replace(";;;New", ";;tax;New"))
  expect tab.texts(css("#help-log b")).has("ignore")
  expect tab.texts(css(".alert")) == [
    "Line 4: An ignored row can't move the listener. Its “page” and “element” have to be empty, or say where the listener already is.",
  ]
  tab.type("Session log", distracted_log.replace("logo;0,5", "logo;0,5;yes"))
  tab.click("Measure it")
  expect tab.texts(css(".alert")) == [
    "Line 2: This row is ignored and comes before the first step, so its “page” and “element” have to be empty.",
  ]
  tab.type("Session log", "{distracted_log.lines()[0]}\n0;;;;New message;2;yes")
  tab.click("Measure it")
  expect tab.texts(css(".alert"))
    == ["Line 2: Every row is ignored, so there's nothing to measure."]
}

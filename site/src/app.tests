// The samples' figures were worked out from their sheets by a separate script.
import test_tabs { BrowserTab, css, open_tab, role, wait }
import ./rules/fixtures { form_sheet, four_links_sheet, short_log }
import ./views/helpers { load, restore }

with test_tabs

test "the first screen sums up the sample" {
  tab = open_tab("/")
  expect tab.texts(css("h1")) == ["By ear, this task took 3 min 2 s of listening and 106 keys."]
  expect tab.texts(css(".figures .value")) == ["1 min 38 s", "2", "2", "32.0 s"]
  expect tab.texts(css(".figures .note"))[..2] == ["54% of all listening", "1 is a trap"]
}

test "the repaired site still has a dialog's loop, but no trap" {
  tab = open_tab("/")
  tab.click("After repairs")
  expect tab.texts(css("h1")) == ["By ear, this task took 46.7 s of listening and 22 keys."]
  expect tab.texts(css(".figures .value")) == ["1.8 s", "1", "0", "1.0 s"]
  expect tab.is_visible("no traps")
}

test "the third sample crosses three pages" {
  tab = open_tab("/")
  tab.click("Three pages")
  expect tab.texts(css("h1 b, .figures .value"))
    == ["1 min 29 s", "37 keys", "40.3 s", "0", "1", "0.0 s"]
  expect tab.texts(css(".by-page td")).chunks(5).map(cells => cells.join(" | ")) == [
    "Acasă | 1 | 6 | 16.3 s | 0.0 s",
    "Taxe și impozite | 1 | 10 | 23.9 s | 12.4 s",
    "Plata online | 1 | 21 | 49.0 s | 27.9 s",
  ]
}

const readme: Str = embed "../../README.md"

test "README.md's two sheets give the figures and the route that it says" {
  sheets = readme.split_text("```csv\n").list()[1..].map(rest => Text(rest.cut_text("```").0))
  tab = open_tab("/")
  load(tab, sheets[0], sheets[1])
  figures =
    tab.texts(css("h1 b")) + tab.texts(css(".figures .value"))[3..] + tab.texts(css(".way .cost"))
  expect figures == ["5.0 s", "4 keys", "1.0 s", "4 keys · 4.0 s", "2 keys · about 2.0 s"]
  expect figures.all(figure => readme.contains("**{figure}**"))
  expect (tab.value("Cursor A"), tab.value("Cursor B")) == ("1", "5")
  expect tab.texts(css(".shortest li")) == ["H Local taxes heading level 1", "Tab Pay button"]
}

test "a printout has the findings and the method, and none of the controls" {
  tab = open_tab("/")
  expect tab.is_visible("Whole task")
  tab.set_printing(true)
  expect tab.is_visible("Where the time went") and tab.is_visible("How it's counted")
  expect not tab.is_visible("Whole task")
}

test "the page speaks Romanian, with its plurals and its decimal comma" {
  tab = open_tab("/")
  tab.click("Română")
  expect tab.texts(css("h1"))
    == ["După ureche, sarcina a cerut 3 min 2 s de ascultare și 106 taste."]
  expect tab.texts(css(".way .cost")) == ["26 de taste · 39,1 s", "4 taste · circa 7,3 s"]
  expect tab.texts(css(".method dt")) == [
    "Timp de ascultare", "Cel mai scurt drum", "Bucle și capcane", "Mai multe pagini",
    "Rânduri ignorate",
  ]
}

test "the page opens at its top, and stays there when the session changes" {
  tab = open_tab("/")
  expect tab.bounding_box(css(".masthead")).y == 0.0
  tab.click("After repairs")
  expect tab.bounding_box(css(".masthead")).y == 0.0
}

test "the page fits a phone" {
  tab = open_tab("/")
  tab.resize(360, 800)
  expect not tab.overflows_horizontally(css("html"))
}

test "so does a site of several pages, with a button for every session" {
  tab = open_tab("/")
  restore(tab, form_sheet, short_log(":home"))
  tab.click("Three pages")
  tab.resize(360, 800)
  expect not tab.overflows_horizontally(css("html"))
}

// The name of the control that has the focus, if it's in that part of the page and can be used.
fn focus_in(tab: BrowserTab, part: Str) -> Text? {
  control = css("{part} :is(button, input, textarea):enabled:focus")
  if tab.count(control) == 1 { tab.name_of(control) } else { none }
}

test "however often a button among the results is pressed, a control there keeps the focus" {
  set_time_limit(120s)  // It presses every control among the results four times.
  tab = open_tab("/")
  restore(tab, form_sheet, short_log(":home Tab:home Tab:find"))
  tab.focus("Listening time")
  var tried = Set<Text>()
  while not tried.has("Show step 1 on the timeline") {
    if focus_in(tab, "main") is some(name) and not tried.has(name) {
      tried.add(name)
      for _ in 0..4 {
        tab.press("enter")
        expect focus_in(tab, "main") is not none
      }
    }

    tab.press("tab")
  }

  expect tried.has("Zoom in") and tried.has("Next step")
}

test "closing the form, by any of its buttons, leaves the focus on the one that opens it" {
  set_time_limit(120s)  // It types a session for each button.
  tab = open_tab("/")
  load(tab, four_links_sheet, short_log(":a"))
  tab.press_in(role(:button, "Load a session"), "enter")
  button = each("Close", "Measure it", "Forget my session")
  tab.press_in(button, "enter")
  if button == "Forget my session" { tab.press_in("Remove", "enter") }
  expect focus_in(tab, ".masthead") == "Load a session"
}

test "so does forgetting a session that can't be read, which removes the button that was pressed" {
  set_time_limit(120s)  // It opens the page twice, which is slow on a busy machine.
  tab = open_tab("/")
  tab.store(:local, "session", `{"title":"","page":"","log":"time"}`)
  tab.reload()
  for button in ["Yours", "Forget my session", "Remove"] { tab.press_in(button, "enter") }
  expect focus_in(tab, ".masthead") == "Load a session"
}

test "and so does dismissing the notice that a session couldn't be saved" {
  set_time_limit(120s)  // It types a session, which is slow on a busy machine.
  tab = open_tab("/")
  tab.set_storage_full(true)
  load(tab, four_links_sheet, short_log(":a"))
  tab.press_in("Dismiss", "enter")
  wait(100ms)
  expect focus_in(tab, ".masthead") == "Load a session"
}

test "clearing the transcript's search leaves the focus in it" {
  tab = open_tab("/")
  tab.type("Search the transcript", "nothing says this")
  wait(1s)
  tab.press_in("Clear filters", "enter")
  expect focus_in(tab, ".transcript") == "Search the transcript"
}

test "nothing that's clicked or typed at random breaks the page" {
  set_time_limit(120s)  // Any of its 80 steps may open another session.
  open_tab("/").run_random_steps(80)
}

// A view that's given a step or a route mustn't be drawn with it once the next session is open.
test "a much shorter session can be opened while the end of a long one is showing" {
  tab = open_tab("/")
  restore(tab, four_links_sheet, short_log(":a Tab:b"))
  tab.click("Before repairs")
  tab.type("Search the transcript", "214 lei, buton")
  tab.click("Show step 109 on the timeline")
  if each(false, true) { tab.click("Listen to the shortest way") }
  tab.click("Yours")
  expect tab.texts(css(".speech-lane p, .caption .spoken")) == ["a", "b", "a"]
  expect tab.texts(css(".transcript tbody .words")) == ["a", "b"]
  expect tab.texts(css(".route-steps li")) == ["Tab b link", "Tab b link"]
}

// The samples' figures were worked out from their sheets by a separate script.
import test_tabs { css, open_tab }

with test_tabs

test "the first screen sums up the sample" {
  tab = open_tab("/")
  expect tab.texts(css("h1")) == ["By ear, this task took 3 min 2 s of listening and 106 keys."]
  expect tab.texts(css(".figures .value")) == ["1 min 38 s", "2", "2", "32.0 s"]
  expect tab.texts(css(".figures .note"))[..2] == ["54% of all listening", "1 is a trap"]
}

test "the repaired site still has a dialog's loop, but no trap" {
  tab = open_tab("/")
  tab.click("After repairs")
  expect tab.texts(css("h1")) == ["By ear, this task took 46.7 s of listening and 22 keys."]
  expect tab.texts(css(".figures .value")) == ["1.8 s", "1", "0", "1.0 s"]
  expect tab.is_visible("no traps")
}

test "a printout has the findings and the method, and none of the controls" {
  tab = open_tab("/")
  expect tab.is_visible("Whole task")
  tab.set_printing(true)
  expect tab.is_visible("Where the time went") and tab.is_visible("How it's counted")
  expect not tab.is_visible("Whole task")
}

test "the page speaks Romanian, with its plurals and its decimal comma" {
  tab = open_tab("/")
  tab.click("Română")
  expect tab.texts(css("h1"))
    == ["După ureche, sarcina a cerut 3 min 2 s de ascultare și 106 taste."]
  expect tab.texts(css(".way .cost")) == ["26 de taste · 39,1 s", "4 taste · circa 7,3 s"]
}

test "the page opens at its top, and stays there when the session changes" {
  tab = open_tab("/")
  expect tab.bounding_box(css(".masthead")).y == 0.0
  tab.click("After repairs")
  expect tab.bounding_box(css(".masthead")).y == 0.0
}

test "the page fits a phone" {
  tab = open_tab("/")
  tab.resize(360, 800)
  expect not tab.overflows_horizontally(css("html"))
}

test "nothing that's clicked or typed at random breaks the page" {
  set_time_limit(120s)
  open_tab("/").run_random_steps(80)
}

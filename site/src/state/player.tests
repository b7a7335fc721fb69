import test_tabs { css, open_tab, wait }

data SilentVoice {}

SilentVoice is Voice {
  fn speak(self, _words: Str, _pace: F64) {}
  fn hush(self) {}
}

with test_tabs, Voice = SilentVoice {}

fn spoken() -> List<Text> { Voice.speak.calls.map(call => call.args.words) }

test "the shortest way is spoken in the time that the page gives for it" {
  tab = open_tab("/")
  tab.click("Listen to the shortest way")
  wait(7200ms)
  expect tab.is_visible("Stop")
  wait(200ms)
  expect not tab.is_visible("Stop")
  expect spoken().size == 4 and spoken()[2] == "Plătește 214 lei, buton"
  expect spoken()[1] == "Subsol, footer"  // The listener never heard this one.
}

test "a key of the shortest way says what it said in the log" {
  tab = open_tab("/")
  tab.click("Three pages")
  tab.type("Cursor A", "7")
  tab.type("Cursor B", "8")
  tab.click("Listen to the shortest way")
  wait(4500ms)
  expect tab.is_visible("Stop")
  expect spoken() == ["Taxe și impozite, Primăria Dealul Ecoului, document. Antet, reper"]
}

test "the way taken is cut off where the listener cut it off" {
  tab = open_tab("/")
  tab.click("Listen to the way taken")
  wait(4300ms)
  expect tab.texts(css(".caption p")) == ["Tab Contul meu, link"]
  hushes = Voice.hush.calls.size
  wait(200ms)  // It takes 1.4 seconds in full, and was heard for 0.6.
  expect Voice.hush.calls.size == hushes + 1
  expect spoken().last() == "Caută pe site, câmp de căutare"
}

test "the voice stops when it's told to, or when what it's playing changes" {
  set_time_limit(120s)  // It plays a minute of the page's time, for each of five buttons.
  tab = open_tab("/")
  tab.click("Listen to the way taken")
  wait(1s)
  tab.click(
    each(
      "Stop",
      "Listen to the way taken",
      "After repairs",
      "With pauses",
      css(".finding.mark-trap"),
    )
  )
  wait(1m)
  expect spoken().size == 1
}

test "when Stop goes, whether it's pressed or the voice has ended, the focus stays by it" {
  tab = open_tab("/")
  tab.click("Listen to the shortest way")
  tab.focus("Stop")
  if each(true, false) { tab.press("enter") } else { wait(8s) }
  expect tab.is_focused("Next step")
}

test "the voice's end doesn't take the focus from anywhere else" {
  tab = open_tab("/")
  tab.press_in("Listen to the shortest way", "enter")
  wait(8s)
  expect tab.is_focused("Listen to the shortest way")
}

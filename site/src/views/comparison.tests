import test_tabs { BrowserTab, css, open_tab }
import ../rules/fixtures { address_sheet, form_sheet, full_log, short_log, walk }
import ./helpers { open_town, restore }

with test_tabs

fn costs(tab: BrowserTab) -> List<Text> { tab.texts(css(".way .cost")) }

// Points at a time in the sample, which is 182 seconds long.
fn point_at_time(tab: BrowserTab, seconds: F64) {
  tab.point_at(css(".lanes"), tab.bounding_box(css(".lanes")).width * seconds / 182.0, 10.0)
}

test "the cursors begin round the longest walk" {
  tab = open_tab("/")
  expect tab.texts(css(".ends p"))
    == ["A Antet header · step 81", "B Sunt de acord cu termenii checkbox · step 107"]
  expect costs(tab) == ["26 keys · 39.1 s", "4 keys · about 7.3 s"]
  expect tab.texts(css(".runs li")) == ["Tab ×22", "H ×2", "Tab ×2"]
  expect tab.texts(css(".shortest kbd")) == ["2", "D", "Shift+Tab", "Shift+Tab"]
}

test "presses of one key are counted together" {
  session = walk(":home Tab:news Tab:about H:title Tab:pears")
  expect runs(session, Stretch { from: 0, to: 4 }).map(run => run.count) == [2, 1, 1]
}

test "roles are in plain words of the reader's language" {
  tab = open_tab("/")
  expect tab.texts(css(".shortest li small")) == ["heading level 2", "footer", "button", "checkbox"]
  tab.click("Română")
  expect tab.texts(css(".shortest li small"))
    == ["titlu de nivel 2", "subsol", "buton", "casetă de bifat"]
}

test "the slider moves the cursors, and keys that aren't moves are owned up to" {
  tab = open_tab("/")
  tab.type("Cursor A", "46")
  tab.type("Cursor B", "50")
  expect costs(tab) == ["4 keys · 3.4 s", "1 key · about 1.6 s"]
  expect tab.is_visible("3 keys were typing or another command, which the shortest way leaves out.")
  expect tab.attribute(css(".shortest .bar"), "style") == "width: 47%;"
}

test "there's no shortest way out of a dialog that has no exit" {
  tab = open_tab("/")
  tab.type("Cursor A", "70")
  expect tab.is_visible("The page's structure gives no way from A to B by keyboard.")
  expect tab.is_visible("It also took 1 mouse click.")
  expect tab.count(css(".short-cut")) == 0
}

test "a cursor can be dragged past the other, and stays where it's dropped" {
  tab = open_tab("/")
  point_at_time(tab, 176.6)
  tab.pointer_down()
  point_at_time(tab, 43.2)
  tab.pointer_up()
  point_at_time(tab, 10.0)
  expect (tab.value("Cursor A"), tab.value("Cursor B")) == ("22", "81")
  expect costs(tab)[0] == "56 keys · 1 min 35 s"
}

test "each session gets cursors of its own" {
  tab = open_tab("/")
  tab.click("After repairs")
  expect (tab.value("Cursor A"), tab.value("Cursor B")) == ("8", "13")
  tab.click("Before repairs")
  expect (tab.value("Cursor A"), tab.value("Cursor B")) == ("81", "107")
}

test "the very same key shows no saving" {
  tab = open_tab("/")
  tab.click("Three pages")
  expect tab.texts(css(".planner .cost")) == ["10 keys · about 23.2 s"]
  tab.type("Cursor A", "7")
  tab.type("Cursor B", "8")
  expect costs(tab) == ["1 key · 4.6 s", "1 key · about 4.6 s"]
  tab.type("Cursor A", "1")
  tab.type("Cursor B", "18")
  expect costs(tab)[1] == "7 keys · about 17.6 s"

  tab.click("After repairs")
  tab.type("Cursor B", "14")
  tab.type("Cursor A", "13")
  expect costs(tab) == ["1 key · 6.2 s", "1 key · about 6.2 s"]
}

test "a drag that's interrupted puts the cursor back" {
  tab = open_tab("/")
  lanes = css(".lanes")
  tab.finger_down(lanes, tab.bounding_box(lanes).width * 137.5 / 182.0, 10.0)
  tab.finger_move(lanes, 1.0, 10.0)
  expect tab.value("Cursor A") == "1"
  tab.cancel_touch()
  expect tab.value("Cursor A") == "81"
}

// The keys of the two ways from a log's first step to its second, and the notes on the way taken.
fn compare(line: Str) -> List<Text> {
  tab = open_tab("/")
  restore(tab, form_sheet, short_log(line))
  tab.type("Cursor B", "2")
  tab.texts(css(".way .cost b")) + tab.texts(css(".taken .note"))
}

const fewer_keys =
  "The way taken has fewer keys because the listener did something that routes leave out."

test "a way taken that beats the shortest is explained" {
  expect compare(":yes Shift+Tab:legal") == ["1 key", "3 keys", fewer_keys]
}

test "so is one that beats it by the mouse" {
  expect compare(":yes Click:no") == ["0 keys", "1 key", "It also took 1 mouse click.", fewer_keys]
}

test "Ctrl+Home doesn't beat the shortest way, and isn't said to be left out of it" {
  expect compare(":legal Ctrl+Home:yes") == ["1 key", "1 key"]
}

fn open_address(log: Str) -> BrowserTab {
  tab = open_tab("/")
  restore(tab, address_sheet, log)
  tab
}

fn put_cursors(tab: BrowserTab, a: Int, b: Int) {
  tab.type("Cursor B", "{b}")
  tab.type("Cursor A", "{a}")
}

test "typing on a field is owned up to, and typing on its option isn't" {
  id = each("county", "cj")
  tab = open_address(short_log(":{id} D:{id}"))
  put_cursors(tab, 1, 2)
  expect costs(tab)[0] == "1 key · 0.5 s" and tab.count(css(".finding")) == 0
  expect tab.is_visible("1 key was typing or another command, which the shortest way leaves out.")
    == (id == "county")
}

test "an ignored announcement doesn't time a route" {
  (ignore, time) = each(("yes", "0.7 s"), ("no", "20.0 s"))
  tab = open_address(full_log("""
    0;;;logo;logo;1
    2;Tab;;play
    3;;;;New message;20;{ignore}
    """))
  put_cursors(tab, 1, 2)
  expect costs(tab)[1] == "1 key · about {time}"
}

test "Ctrl+Home has its own words, and lends them to no other key" {
  tab = open_address(full_log("""
    0;;;legal;legal;1
    2;Ctrl+Home;;logo;Top of the page;7
    10;Tab;;play;play;1
    12;Click;;logo
    """))
  put_cursors(tab, 1, 2)
  expect tab.texts(css(".shortest :is(.cost, kbd)")) == ["1 key · about 7.0 s", "Ctrl+Home"]
  put_cursors(tab, 3, 4)
  expect tab.texts(css(".shortest :is(.cost, kbd)")) == ["1 key · about 1.0 s", "Shift+Tab"]
}

test "of two walks that are equally long, the cursors open on the first" {
  tab = open_address(short_log(":logo Tab:play Tab:mute Space:mute Tab:contact Tab:open"))
  expect (tab.value("Cursor A"), tab.value("Cursor B")) == ("1", "3")
}

test "each cursor names its page" {
  tab = open_town(":Form/send :Done/logo")
  tab.type("Cursor B", "2")
  expect tab.texts(css(".ends p"))
    == ["A Form Send button · step 1", "B Done Town hall link · step 2"]
  expect tab.is_visible("The site's structure gives no way from A to B by keyboard.")
}

import ./costs { total_cost }
import ./draws { Part, Parts, parts_sheet }
import ./findings { Mark }
import ./fixtures { audit_of, session_of, shop, walk, walk_on, walk_town }

test "a key that throws the listener to the top is a return, until they get back" {
  found = find_returns(walk(":pears Enter:menu Tab:home H:title Tab:pears Tab:pay"))
  expect found == [Return { step: 1, lost_host: 8, recovered: 4 }]
}

test "the page can do it with no key, and the listener may never get back" {
  expect find_returns(walk(":pears :home Tab:news"))
    == [Return { step: 1, lost_host: 8, recovered: none }]
}

test "Tab from the middle of the page to the top is sudden" {
  expect find_returns(walk(":pears Tab:home")).size == 1
}

test "a dialog that drops the focus loses the place that opened it" {
  found = find_returns(walk(":pay Enter:yes Esc:menu D:main Tab:pears Tab:pay"))
  expect found == [Return { step: 2, lost_host: 9, recovered: 5 }]
}

test "going to the top on purpose isn't sudden" {
  line = each(
    ":pears Ctrl+Home:menu",
    ":pears Ctrl+Home:pears :menu",
    ":pears Click:home",
    ":news Shift+Tab:home",
    ":main Shift+D:menu",
    ":legal Tab:home",
    ":menu Tab:home",
    ":home Enter:menu",
  )
  expect find_returns(walk(line)).is_empty()
}

test "a link to the top isn't sudden, even if it works a moment late" {
  var site = shop()
  site[13].target = 0
  steps = walk(
    each(":legal Enter:menu", ":legal Enter:legal :menu", ":legal Enter:legal :legal :menu")
  ).steps
  expect find_returns(session_of(site, steps)).is_empty()
}

test "a key that has already taken effect doesn't excuse a later return" {
  expect find_returns(walk(":pears Ctrl+Home:menu :pears :menu")).map(found => found.step) == [3]
}

test "Tab may come round to the top a moment late, but a key that found nothing excuses nothing" {
  expect find_returns(walk(":pears H:pears :menu")).size == 1
  expect find_returns(walk(":legal Tab:legal :home")).is_empty()
}

test "going back a link with Shift+K isn't being thrown to the top" {
  expect find_returns(walk(":news Shift+K:home")).is_empty()
}

test "each page has a top of its own" {
  expect find_returns(walk_town(":Form/logo Tab:cnp Tab:send :logo Tab:cnp Tab:send"))
    == [Return { step: 3, lost_host: 15, recovered: 5 }]
  expect find_returns(walk_town(":Taxes/news Enter:logo")).size == 1
  expect find_returns(walk_town(each(":Taxes/tax Enter:logo", ":Taxes/legal Tab:logo"))).is_empty()
}

test "a page with no controls has only its own first element for a top" {
  site = "page;id;role\nA;a;link\nB;a;text\n;b;text\n;c;text\nC;a;link"
  session = walk_on(site, ":B/c :b :a")
  expect find_returns(session).map(found => found.step) == [2]
}

test "a listener who leaves the page first hasn't recovered, even if they come back" {
  line = ":Taxes/logo Tab:news Tab:tax :logo Click:Form/send Click:Taxes/legal"
  expect find_returns(walk_town(line))
    == [Return { step: 3, lost_host: 7, recovered: none, has_left_page: true }]
}

test "arriving on another page is never a sudden return, by any key or none" {
  key = each("", "Tab", "Enter", "H", "Esc", "F5")
  expect find_returns(walk_town(":Form/send {key}:Front/logo")).is_empty()
  expect find_returns(walk_town(":Front/legal {key}:Form/logo")).is_empty()
}

test "a dialog that greets the listener loses no place from an earlier visit" {
  site = "page;id;role;inside\nA;top;link\n;low;link\n;box;dialog\n;ok;button;box\nB;top;link"
  session = walk_on(site, ":A/low Enter:B/top Enter:A/ok Esc:top")
  expect find_returns(session).is_empty()
}

test "a link may reach the top of its page late, but Ctrl+Home excuses nothing on another page" {
  expect find_returns(walk_town(":Front/tax Enter:tax :Taxes/pay :logo")).is_empty()
  expect find_returns(walk_town(":Front/tax Ctrl+Home:tax :Taxes/pay :logo")).size == 1
}

// The reader's keys that go down the page and up it, beyond those that a route uses.
fn key_pairs() -> List<(Text, Text)> {
  by_kind = "A B C E F G I K L M N O P Q R S T U V W X 7 8 9".words().list()
  by_text: List<(Text, Text)> = [
    ("Right", "Left"),
    ("ArrowRight", "ArrowLeft"),
    ("Ctrl+Right", "Ctrl+Left"),
    ("Ctrl+Down", "Control + Up"),
    ("Ctrl+Alt+Down", "Ctrl+Alt+Up"),
    ("Ctrl+Alt+Right", "Ctrl+Alt+Left"),
    ("Page Down", "Page Up"),
    ("End", "Home"),
    ("NVDA+F3", "NVDA+Shift+F3"),
  ]
  by_kind.map(letter => ("{letter}", "Shift+{letter}")) + by_text
}

test "landing at the top is sudden after any key that goes down, and none that goes up" (
  parts: Parts,
) {
  site = parts_sheet([Part.link] + parts)
  for (down, up) in key_pairs() {
    log = "time;key;element;speech\n0;;e{parts.size}\n"
    going_up = audit_of(site, "{log}1;{up};e0")
    expect going_up.findings.is_empty() and total_cost(going_up).other_keys == 1
    going_down = audit_of(site, "{log}1;{down};e0")
    expect going_down.findings.map(finding => finding.mark()) == [Mark.sudden_return]
  }
}

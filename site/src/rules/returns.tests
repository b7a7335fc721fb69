import ./fixtures { session_of, shop, walk }

test "a key that throws the listener to the top is a return, until they get back" {
  found = find_returns(walk(":pears Enter:menu Tab:home H:title Tab:pears Tab:pay"))
  expect found == [Return { step: 1, lost_place: 8, recovered: 4 }]
}

test "the page can do it with no key, and the listener may never get back" {
  expect find_returns(walk(":pears :home Tab:news"))
    == [Return { step: 1, lost_place: 8, recovered: none }]
}

test "Tab from the middle of the page to the top is sudden" {
  expect find_returns(walk(":pears Tab:home")).size == 1
}

test "a dialog that drops the focus loses the place that opened it" {
  found = find_returns(walk(":pay Enter:yes Esc:menu D:main Tab:pears Tab:pay"))
  expect found == [Return { step: 2, lost_place: 9, recovered: 5 }]
}

test "going to the top on purpose isn't sudden" {
  line = each(
    ":pears Ctrl+Home:menu",
    ":pears Ctrl+Home:pears :menu",
    ":pears Click:home",
    ":news Shift+Tab:home",
    ":main Shift+D:menu",
    ":legal Tab:home",
    ":menu Tab:home",
    ":home Enter:menu",
  )
  expect find_returns(walk(line)).is_empty()
}

test "a link to the top isn't sudden, even if it works a moment late" {
  var site = shop()
  site[13].target = 0
  steps = walk(
    each(":legal Enter:menu", ":legal Enter:legal :menu", ":legal Enter:legal :legal :menu")
  ).steps
  expect find_returns(session_of(site, steps)).is_empty()
}

test "a key that has already taken effect doesn't excuse a later return" {
  expect find_returns(walk(":pears Ctrl+Home:menu :pears :menu")).map(found => found.step) == [3]
}

test "Tab may come round to the top a moment late, but a key that found nothing excuses nothing" {
  expect find_returns(walk(":pears H:pears :menu")).size == 1
  expect find_returns(walk(":legal Tab:legal :home")).is_empty()
}

test "going back a link with Shift+K isn't being thrown to the top" {
  expect find_returns(walk(":news Shift+K:home")).is_empty()
}

import ./fixtures { shop }

test "each key goes to the nearest element of its kind" {
  expect destination(shop(), 3, :next(:element)) == 4
  expect destination(shop(), 3, :next(:control)) == 8
  expect destination(shop(), 1, :next(:heading)) == 5
  expect destination(shop(), 1, :next(:level(2))) == 7
  expect destination(shop(), 9, :previous(:heading)) == 7
  expect destination(shop(), 9, :previous(:landmark)) == 4
}

test "no key wraps round the page" {
  expect destination(shop(), 13, :next(:control)) is none
  expect destination(shop(), 5, :previous(:heading)) is none
}

test "a dialog is entered and left only where the page says" {
  expect destination(shop(), 9, :next(:control)) == 13
  expect destination(shop(), 9, :enter) == 11
  expect destination(shop(), 12, :next(:control)) is none
  expect destination(shop(), 12, :previous(:heading)) is none
  expect destination(shop(), 12, :escape) == 9
  expect destination(shop(), 10, :enter) is none
  expect destination(shop(), 8, :escape) is none
}

test "Ctrl+Home passes over a dialog at the page's start, and does nothing inside one" {
  var site = shop()
  expect destination(site, 13, :top) == 0 and destination(site, 12, :top) is none
  site[0].dialog = 0
  expect destination(site, 13, :top) == 1
}

import ./fixtures { shop }

const hello = Step { at_ms: 500, key: none, place: 0, speech: "hello", length_ms: 400 }

test "a log that couldn't have happened isn't a session" {
  expect Session.of(shop(), [hello, hello]) is not none
  expect Session.of(shop(), []) is none
  expect Session.of(shop(), [hello, Step { ..hello, at_ms: 499 }]) is none
  expect Session.of(shop(), [Step { ..hello, place: 14 }]) is none
  expect Session.of(shop(), [Step { ..hello, speech: "" }]) is none
}

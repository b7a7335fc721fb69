import ./fixtures { session_of, shop }

const greeting = Step {
  at_ms: 1000,
  key: none,
  place: 0,
  speech: "bună ziua tuturor",
  length_ms: 3000,
}

fn first_heard(take steps: List<Step>) -> Int { heard_ms(session_of(shop(), steps), 0) }

test "speech that nothing interrupts counts in full, and the pause after it doesn't" {
  expect first_heard([greeting]) == 3000
  expect first_heard([greeting, Step { at_ms: 9000, key: :move(:top), place: 0 }]) == 3000
}

test "a key cuts speech off, even if it says nothing itself" {
  expect first_heard([greeting, Step { at_ms: 1700, key: :other("Ctrl"), place: 0 }]) == 700
  expect first_heard([greeting, Step { at_ms: 1000, key: :move(:top), place: 0 }]) == 0
}

test "new speech cuts speech off, but a silent move of the focus doesn't" {
  silent = Step { at_ms: 1200, key: none, place: 1 }
  expect first_heard([greeting, silent]) == 3000
  expect first_heard([greeting, silent, Step { ..greeting, at_ms: 2500 }]) == 1500
}

test "a logged stop counts if it's the first interruption" {
  stopped = Step { ..greeting, stopped_ms: 1800 }
  expect first_heard([stopped]) == 800
  expect first_heard([stopped, Step { at_ms: 1300, key: :move(:top), place: 0 }]) == 300
}

test "speech is split after the last whole word that was heard" {
  expect split_speech(greeting, 3000) == ("bună ziua tuturor", "")
  expect split_speech(greeting, 2000) == ("bună ziua", " tuturor")
  expect split_speech(greeting, 100) == ("", "bună ziua tuturor")
}

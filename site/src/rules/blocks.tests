import ./fixtures { saying }

fn blocks_in(phrases: Str) -> List<Block> {
  steps = saying(phrases)
  find_blocks(steps, steps.map(step => step.speech.size))
}

test "a block is three or more announcements in the same order" {
  expect blocks_in("a,b,c,d,x,a,b,c,d,y")
    == [Block { first: 5, last: 8, announcements: 4, original: 0 }]
  expect blocks_in("a,b,x,a,b").is_empty()
  expect blocks_in("a,b,c,c,b,a").is_empty()
  expect blocks_in("a").is_empty()
}

test "a silent step doesn't break a block" {
  expect blocks_in(",a,b,c,a,,b,c") == [Block { first: 4, last: 7, announcements: 3, original: 1 }]
}

test "lap after lap is one block" {
  expect blocks_in("a,b,c,a,b,c,a,b,c,a").map(block => block.announcements) == [7]
}

test "speech that was never heard can't be repeated" {
  expect find_blocks(saying("a,b,c,a,b,c"), [0, 0, 0, 9, 9, 9]).is_empty()
}

test "a block follows the first hearing of its opening, and the next may begin where it ends" {
  expect blocks_in("a,b,c,x,a,b,c,d,e,f,y,a,b,c,d,e,f")[1..] == [
    Block { first: 11, last: 13, announcements: 3, original: 0 },
    Block { first: 14, last: 16, announcements: 3, original: 7 },
  ]
}

test "one phrase has to come six times to make a block" {
  expect blocks_in("a,a,a,a,a").is_empty()
  expect blocks_in("a,a,a,a,a,a") == [Block { first: 3, last: 5, announcements: 3, original: 0 }]
}

fn saying(phrases: Str) -> List<Step> {
  phrases.split(',').list().map(speech => Step { at_ms: 0, key: none, place: 0, speech })
}

fn blocks_in(phrases: Str) -> List<Block> {
  steps = saying(phrases)
  find_blocks(steps, steps.map(step => step.speech.size))
}

test "only the part that was heard before is a repeat" {
  expect repeated_ms(saying("a,a,b,a,a"), [200, 900, 500, 400, 1000]) == [0, 200, 0, 400, 900]
}

test "spelling that sounds the same is the same, and a different vowel isn't" {
  expect repeated_ms(saying("Știri  noi,Ştiri noi,fata,fată"), [5, 5, 5, 5]) == [0, 5, 0, 0]
}

// The claims take `as_spoken` as it is, so this says which phrases it may treat as one.
test as_spoken {
  " Acasă,\t link\n" => "Acasă, link"
  "şţ ŞŢ"            => "șț ȘȚ"
  "s t a ă â i î"    => "s t a ă â i î"
  "o dată, odată"    => "o dată, odată"
  "Anul 2027"        => "Anul 2027"
}

test "a block is three or more announcements in the same order" {
  expect blocks_in("a,b,c,d,x,a,b,c,d,y")
    == [Block { first: 5, last: 8, announcements: 4, original: 0 }]
  expect blocks_in("a,b,x,a,b").is_empty()
  expect blocks_in("a,b,c,c,b,a").is_empty()
  expect blocks_in("a").is_empty()
}

test "a silent step doesn't break a block" {
  expect blocks_in(",a,b,c,a,,b,c") == [Block { first: 4, last: 7, announcements: 3, original: 1 }]
}

test "lap after lap is one block" {
  expect blocks_in("a,b,c,a,b,c,a,b,c,a").map(block => block.announcements) == [7]
}

test "speech that was never heard can't be repeated" {
  expect find_blocks(saying("a,b,c,a,b,c"), [0, 0, 0, 9, 9, 9]).is_empty()
}

import ./fixtures { saying }

test "only the part that was heard before is a repeat" {
  expect repeated_ms(saying("a,a,b,a,a"), [200, 900, 500, 400, 1000]) == [0, 200, 0, 400, 900]
}

test "spelling that sounds the same is the same, and a different vowel isn't" {
  expect repeated_ms(saying("Știri  noi,Ştiri noi,fata,fată"), [5, 5, 5, 5]) == [0, 5, 0, 0]
}

// The claims take `as_spoken` as it is, so this says which phrases it may treat as one.
test as_spoken {
  " Acasă,\t link\n"  => "Acasă, link"
  "şţ ŞŢ"             => "șț ȘȚ"
  "s t a ă â i î"     => "s t a ă â i î"
  "o dată, odată"     => "o dată, odată"
  "Anul 2027"         => "Anul 2027"
  "214\u{a0}lei"      => "214 lei"
  "a\u{306} s\u{327}" => "ă ș"
}

fn lasting(lengths_ms: [Size]) -> List<Step> {
  lengths_ms.map(length_ms => Step { at_ms: 0, key: none, place: 0, speech: "a", length_ms })
}

test "the same words are compared by how far they got, whatever their pace" {
  expect repeated_ms(lasting([2000, 3000]), [2000, 3000]) == [0, 3000]
  expect repeated_ms(lasting([4000, 1000]), [1000, 1000]) == [0, 250]
  expect repeated_ms(lasting([4000, 1000, 2000]), [1000, 500, 2000]) == [0, 250, 1000]
}

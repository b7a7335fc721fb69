import ./fixtures { saying }

test "only the part that was heard before is a repeat" {
  expect repeated_ms(saying("a,a,b,a,a"), [200, 900, 500, 400, 1000]) == [0, 200, 0, 400, 900]
}

test "spelling that sounds the same is the same, and a different vowel isn't" {
  expect repeated_ms(saying("Știri  noi,Ştiri noi,fata,fată"), [5, 5, 5, 5]) == [0, 5, 0, 0]
}

// The claims take `as_spoken` as it is, so this says which phrases it may treat as one.
test as_spoken {
  " Acasă,\t link\n" => "Acasă, link"
  "şţ ŞŢ"            => "șț ȘȚ"
  "s t a ă â i î"    => "s t a ă â i î"
  "o dată, odată"    => "o dată, odată"
  "Anul 2027"        => "Anul 2027"
}

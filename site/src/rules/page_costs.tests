import ./fixtures { paying_a_tax, walk_town }

fn rows_of(line: Str) -> List<Text> {
  by_page(Audit(walk_town(line)))
    .map(cost => "{cost.page} {cost.visits} {cost.keys} {cost.heard_ms} {cost.repeated_ms}")
}

test "a row counts toward the page that it ends on, and a shared menu is heard again" {
  expect rows_of(paying_a_tax)
    == ["Front 2 3 2000 500", "Taxes 1 4 2000 1500", "Form 1 3 1500 500", "Done 1 1 1000 500"]
}

test "only visited pages are listed, as they were first reached, and a click isn't a key" {
  expect rows_of("Tab:Form/send Click:Taxes/tax Enter:logo Click:Form/cnp")
    == ["Form 2 1 1000 0", "Taxes 1 1 1000 0"]
}

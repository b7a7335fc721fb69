import ../rules/fixtures { walk }

fn three_steps(axis: Axis) -> Layout { Layout(Audit(walk(":home Tab:news Tab:about")), axis) }

test "listening time leaves out the pauses, and clock time keeps them" {
  expect three_steps(:listening).spans.map(span => span.start) == [0, 500, 1000]
  expect three_steps(:clock).spans.map(span => span.start) == [0, 1000, 2000]
}

test "a time finds its step, and its nearest cursor" {
  layout = three_steps(:listening)
  expect [-9, 499, 500, 9999].map(ms => layout.step_at(ms)) == [0, 0, 1, 2]
  expect [-9, 740, 760, 1240, 9999].map(ms => layout.cursor_near(ms)) == [0, 0, 1, 1, 2]
}

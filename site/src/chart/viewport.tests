test "a zoom keeps what's under the pointer there" {
  var view = Viewport.whole(100_000)
  view.follow(0.25, 2.0, 0.0)
  expect (view.start, view.width) == (12_500, 50_000) and view.percent(25_000) == 25.0
}

test "a drag moves the timeline with it, and stops at the ends" {
  var view = Viewport.whole(100_000)
  view.follow(0.5, 2.0, 0.1)
  expect view.start == 20_000
  view.follow(0.5, 1.0, -5.0)
  expect view.end() == 100_000
}

test "a framed span is in the middle" {
  var view = Viewport.whole(100_000)
  view.frame(Span { start: 40_000, end: 48_000 })
  expect (view.start, view.end()) == (39_000, 49_000)
  expect view.ticks() == [40_000, 42_000, 44_000, 46_000, 48_000]
}

test "any gesture leaves a view with a few ticks" (total: u32, anchor: F64, scale: F64, drag: F64) {
  var view = Viewport.whole(total)
  view.follow(anchor, scale, drag)
  expect 1 <= view.ticks().size <= 7
}
